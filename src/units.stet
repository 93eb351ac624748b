// Units, such as kN*m and lbf/in^2, and their exact sizes in SI units.
import ./exact { Amount, Fraction, Ratio }

// The power of each base unit, in the order of `base_symbols`.
pub type Dimension = [Int; 5]

// An angle has a dimension of its own, so that a rotation never agrees with a plain ratio.
const base_symbols = ["m", "kg", "s", "K", "rad"]

// Each is a symbol, a multiple, and a unit whose symbols come earlier. All are exact but deg.
const definitions = [
  ("%", "0.01", "1"),
  ("microstrain", "1e-6", "1"),
  ("um", "1e-6", "m"),
  ("mm", "0.001", "m"),
  ("cm", "0.01", "m"),
  ("km", "1000", "m"),
  ("in", "25.4", "mm"),
  ("ft", "12", "in"),
  ("yd", "3", "ft"),
  ("mi", "5280", "ft"),
  ("t", "1000", "kg"),
  ("lbm", "0.45359237", "kg"),
  ("min", "60", "s"),
  ("h", "3600", "s"),
  ("day", "24", "h"),
  ("year", "365.25", "day"),
  ("Hz", "1", "1/s"),
  ("mph", "1", "mi/h"),
  ("N", "1", "kg*m/s2"),
  ("kN", "1e3", "N"),
  ("MN", "1e6", "N"),
  ("kgf", "9.80665", "N"),
  ("tf", "1000", "kgf"),
  ("lbf", "0.45359237", "kgf"),
  ("kip", "1000", "lbf"),
  ("Nmm", "1", "N*mm"),
  ("Nm", "1", "N*m"),
  ("kNm", "1", "kN*m"),
  ("MNm", "1", "MN*m"),
  ("J", "1", "N*m"),
  ("kJ", "1e3", "J"),
  ("Pa", "1", "N/m2"),
  ("kPa", "1e3", "Pa"),
  ("MPa", "1e6", "Pa"),
  ("GPa", "1e9", "Pa"),
  ("psi", "1", "lbf/in2"),
  ("ksi", "1", "kip/in2"),
  ("psf", "1", "lbf/ft2"),
  ("ksf", "1", "kip/ft2"),
  // These are differences of temperature. A thermometer's reading has an offset, so it has no unit
  // here, and can't be mistaken for one of these.
  ("deltaC", "1", "K"),
  ("deltaF", "5/9", "K"),
  ("mrad", "0.001", "rad"),
  ("deg", "3.141592653589793238462643383280/180", "rad"),
]

// An amount of some dimension, in SI units.
pub data Measure { si: Ratio, dimension: Dimension }

// A Measure as claims see it.
pub spec data Magnitude { si: Fraction, dimension: Dimension }

pub spec fn Measure.value(self) -> Magnitude {
  Magnitude { si: @si.value(), dimension: @dimension }
}

fn one() -> Measure { Measure { si: exact.whole(1), dimension: [0; 5] } }

const symbols: Map<Text, Measure> = define_symbols()

fn define_symbols() -> Map<Text, Measure> {
  var known = Map.of_pairs<Text, Measure>([("1", one())])
  for at, symbol in base_symbols {
    var base = one()
    base.dimension[at] = 1
    known[symbol] = base
  }

  for (symbol, multiple, unit) in definitions {
    (top, bottom) = multiple.cut('/')
    factor = number(top).over(number(bottom else "1"))
    size = parse(unit, known) else panic("a definition uses only earlier symbols")
    known[symbol] = Measure { ..size, si: size.si.times(factor) }
  }

  known
}

fn number(text: Str) -> Ratio {
  (Amount.read(text) else panic("a multiple is a number")).exact
}

const max_factors = 4

// A * can't come after a /, since people disagree about what kN/m*s means.
fn parse(text: Str, known: Map<Text, Measure>) -> Measure? {
  if text.count("*") + text.count("/") >= max_factors { return none }
  (above, below) = text.cut('/')
  var product = one()
  for factor in above.split('*') {
    (symbol, power) = try parse_factor(factor)
    product.multiply(try known.get(symbol), power)
  }

  for factor in (below else return product).split('/') {
    (symbol, power) = try parse_factor(factor)
    product.multiply(try known.get(symbol), -power)
  }

  product
}

const max_power = 6

// Reads mm, mm4, mm^4 or mm^-1.
fn parse_factor(text: Str) -> (Str, Int)? {
  (symbol, power) = match text.cut('^') {
    (before, some(after)) => (before, try after.to_int())
    _ if text.size > 1 and text[text.size - 1].is_digit() => {
      (text[..text.size - 1], try text[text.size - 1..].to_int())
    }
    _ => (text, 1)
  }

  if symbol == "1" and symbol != text { return none }  // "12" isn't the square of 1.
  if power != 0 and -max_power <= power <= max_power { (symbol, power) } else { none }
}

fn Measure.multiply(edit self, factor: Measure, power: Int) {
  for _ in 0..power.abs() {
    @si = if power > 0 { @si.times(factor.si) } else { @si.over(factor.si) }
  }

  for at in 0..base_symbols.size { @dimension[at] += factor.dimension[at] * power }
}

// A unit is shown just as it was written.
pub type Unit { written: Text, size: Measure }
pub Unit is Equal

pub Unit is Shown {
  fn text(self) -> Text { @written }
}

const max_unit_bytes = 40

// These take no power, since kNm2 may mean kN*m2 or the square of kN*m.
const joined_symbols = ["Nmm", "Nm", "kNm", "MNm"]

fn has_ambiguous_power(text: Str) -> Bool {
  text.replace("/", "*").split('*').any(factor => {
    parse_factor(factor) is some((symbol, power)) and power != 1 and joined_symbols.has(symbol)
  })
}

pub Unit is FromText {
  misfit = "must be a known unit, such as kN*m, kN*m2, N/mm2 or 1"

  fn read(text: Str) -> Unit? {
    if has_ambiguous_power(text) { return none }
    Unit.read_saved(text)
  }

  // A unit is saved as its text. The record may have one such as kNm2, and has to stay readable.
  fn read_saved(text: Str) -> Unit? {
    if text.size > max_unit_bytes { return none }
    Unit { written: text, size: try parse(text, symbols) }
  }
}

pub spec fn Unit.magnitude(self, amount: Amount) -> Magnitude {
  (count, size) = (amount.exact.value(), @size.si.value())
  si = Fraction { top: count.top * size.top, bottom: count.bottom * size.bottom }
  Magnitude { si, dimension: @size.dimension }
}

pub fn Unit.measure(self, amount: Amount) -> Measure {
  claim result.value() == @magnitude(amount)

  Measure { si: amount.exact.times(@size.si), dimension: @size.dimension }
}

// Roughly how many of this unit a measure is. Returns none if it has another dimension, or is too
// large for a float.
pub fn Unit.express(self, measure: Measure) -> F64? {
  if measure.dimension != @size.dimension { return none }
  count = measure.si.over(@size.si)
  count.top.divide_to_float(count.bottom)
}
