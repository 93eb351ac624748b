// Reads text such as "12.5 kN", or "" for a result that wasn't given.
fn measure(text: Str) -> Measure? {
  (amount, unit) = text.cut(' ')
  (try Unit.read(try unit)).measure(try Amount.read(amount))
}

// With a tolerance of 2%.
fn reason(designer: Str, checker: Str, low: Str, high: Str, negligible: Str = "") -> Reason? {
  bounds = Bounds { low: measure(low), high: measure(high) }
  reason_to_query(measure(designer), measure(checker), bounds, exact.whole(2), measure(negligible))
}

test reason {
  "100 kN", "0.098 MN", "", ""                         => none
  "100 kN", "0.0979999 MN", "", ""                     => :beyond_tolerance
  "100 kN", "-100 kN", "", ""                          => :beyond_tolerance
  "0 kN", "0 kip", "", ""                              => none
  "100 kN", "100 kNm", "", ""                          => :different_dimensions
  "100 kN", "", "", ""                                 => :designer_only
  "", "100 kN", "", ""                                 => :checker_only
  "", "", "", "1 kN"                                   => :missing
  "355 MPa", "0.354 GPa", "", "355 N/mm2"              => none
  "355 MPa", "355.00000000000000000000001 MPa", "", "355 N/mm2" => :opposite_sides_of_limit
  "0.3048 m", "0.99999999999999999999 ft", "12 in", "" => :opposite_sides_of_limit
  "356 MPa", "357 MPa", "", "355 MPa"                  => :limit_not_met
  "1 kN", "1 kN", "", "355 MPa"                        => :limit_not_met
  "99.9 mm", "100.1 mm", "100 mm", "100 mm"            => :limit_not_met
}

fn with_entry(designer: Str, checker: Str, high: Str, negligible: Str) -> Reason? {
  reason(designer, checker, "", high, negligible)
}

test with_entry {
  "0 kNm", "1e-9 kNm", "", "0.5 kNm"                    => none
  "0 kNm", "-500 Nm", "", "0.5 kNm"                     => none
  "0 kNm", "500.00000000000000000001 Nm", "", "0.5 kNm" => :beyond_tolerance
  "0 kNm", "1e-60 kNm", "", "0 kNm"                     => :beyond_tolerance
  "100 kN", "99 kN", "", "0 kN"                         => none
  "100 kN", "99 kN", "", "1 m"                          => none
  // The entry isn't added to the tolerance.
  "100 kN", "97 kN", "", "2 kN"                         => :beyond_tolerance
  "0 rad", "1e-9 rad", "", "1 1"                        => :beyond_tolerance
  "0 mm", "0 kN", "", "1 mm"                            => :different_dimensions
  "0 mm", "", "", "1 mm"                                => :designer_only
  "0.1 mm", "0.3 mm", "0.3 mm", "1 mm"                  => none
  "0.1 mm", "0.4 mm", "0.3 mm", "1 mm"                  => :opposite_sides_of_limit
  "0.4 mm", "0.9 mm", "0.3 mm", "1 mm"                  => :limit_not_met
  "0.4 mm", "1.5 mm", "0.3 mm", "1 mm"                  => :beyond_tolerance
}

type Inches = Int where 95 <= it <= 105
type LengthUnit = inches | millimeters | meters

fn length(inches: Int, unit: LengthUnit) -> Text {
  match unit {
    :inches => "{inches} in"
    :millimeters => "{inches * 254}e-1 mm"
    :meters => "{inches * 254}e-4 m"
  }
}

test "the choice of units never changes a verdict" (
  a: Inches,
  b: Inches,
  limit: Inches,
  chosen: [LengthUnit; 3],
) {
  found = reason(length(a, chosen[0]), length(b, chosen[1]), "", length(limit, chosen[2]))
  expect found == reason("{a} in", "{b} in", "", "{limit} in")
  expect (found is none) == (max(a, b) <= limit and (a - b).abs() * 100 <= 2 * max(a, b))
}

type Gap = Int where 0 <= it <= 10

test "the choice of units never changes whether a difference is negligible" (
  a: Inches,
  b: Inches,
  gap: Gap,
  chosen: [LengthUnit; 3],
) {
  found = with_entry(length(a, chosen[0]), length(b, chosen[1]), "", length(gap, chosen[2]))
  expect (found is none) == ((a - b).abs() <= gap or (a - b).abs() * 100 <= 2 * max(a, b))
}

test "criteria that make no sense are refused" {
  for limit in [`"unit":"m"`, `"at_least":2,"at_most":1,"unit":"m"`, `"at_most":1,"unit":"ell"`] {
    text = `{"tolerance_percent":2,"limits":{"sag":{` + limit + `}}}`
    expect json.try_decode<Criteria>(text) is none
  }

  expect json.try_decode<Criteria>(`{"tolerance_percent":-1}`) is none
  expect json.try_decode<Criteria>(`{"tolerance_percent":100.1}`) is none
  expect json.try_decode<Criteria>(`{"tolerance_percent":0.5}`) is not none
}
