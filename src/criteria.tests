// Reads text such as "12.5 kN", or "" for a result that wasn't given.
fn measure(text: Str) -> Measure? {
  (amount, unit) = text.cut(' ')
  (try Unit.read(try unit)).measure(try Amount.read(amount))
}

// With a tolerance of 2%.
fn reason(designer: Str, checker: Str, low: Str, high: Str) -> Reason? {
  bounds = Bounds { low: measure(low), high: measure(high) }
  reason_to_query(measure(designer), measure(checker), bounds, exact.whole(2))
}

test reason {
  "100 kN", "0.098 MN", "", ""                         => none
  "100 kN", "0.0979999 MN", "", ""                     => :beyond_tolerance
  "100 kN", "-100 kN", "", ""                          => :beyond_tolerance
  "0 kN", "0 kip", "", ""                              => none
  "100 kN", "100 kNm", "", ""                          => :different_dimensions
  "100 kN", "", "", ""                                 => :designer_only
  "", "100 kN", "", ""                                 => :checker_only
  "", "", "", "1 kN"                                   => :missing
  "355 MPa", "0.354 GPa", "", "355 N/mm2"              => none
  "355 MPa", "355.00000000000000000000001 MPa", "", "355 N/mm2" => :opposite_sides_of_limit
  "0.3048 m", "0.99999999999999999999 ft", "12 in", "" => :opposite_sides_of_limit
  "356 MPa", "357 MPa", "", "355 MPa"                  => :limit_not_met
  "1 kN", "1 kN", "", "355 MPa"                        => :limit_not_met
  "99.9 mm", "100.1 mm", "100 mm", "100 mm"            => :limit_not_met
}

type Inches = Int where 95 <= it <= 105
type LengthUnit = inches | millimeters | meters

fn length(inches: Inches, unit: LengthUnit) -> Text {
  match unit {
    :inches => "{inches} in"
    :millimeters => "{inches * 254}e-1 mm"
    :meters => "{inches * 254}e-4 m"
  }
}

test "the choice of units never changes a verdict" (
  a: Inches,
  b: Inches,
  limit: Inches,
  chosen: [LengthUnit; 3],
) {
  found = reason(length(a, chosen[0]), length(b, chosen[1]), "", length(limit, chosen[2]))
  expect found == reason("{a} in", "{b} in", "", "{limit} in")
  expect (found is none) == (max(a, b) <= limit and (a - b).abs() * 100 <= 2 * max(a, b))
}

test "criteria that make no sense are refused" {
  for limit in [`"unit":"m"`, `"at_least":2,"at_most":1,"unit":"m"`, `"at_most":1,"unit":"ell"`] {
    text = `{"tolerance_percent":2,"limits":{"sag":{` + limit + `}}}`
    expect json.try_decode<Criteria>(text) is none
  }

  expect json.try_decode<Criteria>(`{"tolerance_percent":-1}`) is none
  expect json.try_decode<Criteria>(`{"tolerance_percent":100.1}`) is none
  expect json.try_decode<Criteria>(`{"tolerance_percent":0.5}`) is not none
}
