import bytes

// Reads text such as "12.5 kN".
fn measure(text: Str) -> Measure {
  (amount, unit) = text.cut(' ')
  known = Unit.read(unit else "1") else panic("that's a unit")
  known.measure(Amount.read(amount) else panic("that's a number"))
}

fn is_within(a: Str, b: Str, percent: Str) -> Bool {
  (x, y) = (measure(a), measure(b))
  x.dimension == y.dimension and exact.is_within(x.si, y.si, number(percent))
}

test "conversions are exact" {
  for (a, b) in [
    ("355 MPa", "355 N/mm2"),
    ("210 GPa", "210 kN/mm^2"),
    ("1 kPa", "1 kN*m^-2"),
    ("1 MN*m", "1000 kNm"),
    ("1 MNm", "1e9 Nmm"),
    ("1 kJ", "1000 Nm"),
    ("1 m4", "1e8 cm4"),
    ("1 km", "1e9 um"),
    ("1 mi", "1760 yd"),
    ("1 ft", "0.3048 m"),
    ("1 kip", "4.4482216152605 kN"),
    ("1 ksi", "144 ksf"),
    ("1 psi", "144 psf"),
    ("1000 lbm", "0.45359237 t"),
    ("1 tf", "9.80665 t*m/s/s"),
    ("1 mph", "1.609344 km/h"),
    ("1 year", "525960 min"),
    ("1 day", "86400 s"),
    ("2 Hz", "120 1/min"),
    ("0.35 %", "3500 microstrain"),
    ("50 %", "0.5 1"),
    ("10 deltaC", "18 deltaF"),
    ("9e-6 1/K", "5e-6 1/deltaF"),
    ("1 rad", "1000 mrad"),
  ] {
    expect is_within(a, b, "0")
  }
}

test "conversions agree with published factors" {
  expect is_within("1 psi", "6894.757 Pa", "0.0001")
  expect is_within("1 kip*ft", "1.355818 kN*m", "0.0001")
  expect is_within("1 lbm/ft3", "16.01846 kg/m3", "0.0001")
  expect is_within("1 rad", "57.295779513082320877 deg", "1e-17")
}

test "dimensions are told apart" {
  for (a, b) in [("1 kN", "1 kNm"), ("1 kg", "1 kgf"), ("1 rad", "1 1"), ("1 Hz", "1 rad/s")] {
    expect measure(a).dimension != measure(b).dimension
  }
}

test "an unknown or ambiguous unit is refused" {
  unknown = ["", "mpa", "lb", "ton", "degC", "kN m", "kN/m*s", "kN/", "*m", "12", "m²", "é2"]
  too_large = ["m^7", "m0", "m22", "m*m*m*m*m", "m^-9223372036854775808"]
  for text in unknown { expect Unit.read(text) is none }
  for text in too_large { expect Unit.read(text) is none }
}

// Whether a symbol is two others written together for their product, as kNm is and min isn't.
fn is_product(symbol: Str) -> Bool {
  for at in 1..symbol.size {
    product = "{symbol[..at]}*{symbol[at..]}"
    if Unit.read(product) is not none and is_within("1 {symbol}", "1 {product}", "0") {
      return true
    }
  }

  false
}

expect is_product("kNm") and not is_product("min")

// This goes through the whole table, so it covers the symbols that are added later.
test "a symbol takes a power, unless that could be meant for just its last unit" {
  power = each("2", "6", "^3", "^-1", "^-2", "^-6")
  (before, after) = each(("", ""), ("s*", ""), ("1/", ""), ("", "*s"), ("m/s/", "/K"))
  for symbol in symbols.keys().filter(symbol => symbol != "1") {
    expect Unit.read("{before}{symbol}{after}") is not none
    expect (Unit.read("{before}{symbol}{power}{after}") is none) == is_product(symbol)
  }
}

test "any text is read or refused without a panic" (text: Text) {
  if Unit.read(text) is some(unit) { expect "{unit}" == text }
}

data Row is bytes.Bytes { unit: Unit }

test "a saved unit with an ambiguous power is still read, as a power of the whole symbol" {
  row = Row { unit: Unit { written: "kNm2", size: measure("1 kN2*m2") } }
  found = bytes.try_decode<Row>(bytes.encode(row))?.unit
  expect found?.written == "kNm2" and found?.express(row.unit.size) == 1.0
}
