fn number(text: Str) -> Ratio { (Amount.read(text) else panic("that's a number")).exact }

fn order(a: Str, b: Str) -> Str {
  if number(a).is_above(number(b)) {
    ">"
  } else if number(b).is_above(number(a)) {
    "<"
  } else {
    "="
  }
}

test order {
  "12.50", "1.25e1"                               => "="
  "-0", "0.000"                                   => "="
  "1200", "1.2E+3"                                => "="
  "-3", "2"                                       => "<"
  "-3", "-3.1"                                    => ">"
  "1e-60", "0"                                    => ">"
  "355.0000000000000000000000000000000001", "355" => ">"
}

test "what isn't a number of a sensible size is refused" {
  expect Amount.read(each("", ".", "1,000", "NaN", "inf", "1 ", "1e61", "1e-61")) is none
  expect Amount.read("1".repeat(41)) is none
}

test "whole numbers compare as Ints do" (a: Int, b: Int) {
  expect number("{a}").is_above(number("{b}")) == (a > b)
}

// Whether this is the least tolerance that the two are within.
fn is_apart_by(a: Str, b: Str, percent: Str) -> Bool {
  less = number(percent).times(number("0.999999999999999999999999"))
  is_within(number(a), number(b), number(percent))
    and (percent == "0" or not is_within(number(a), number(b), less))
}

expect is_apart_by("98", "100", "2") and is_apart_by("-0.1", "-0.098", "2")
expect is_apart_by("0", "0", "0") and is_apart_by("0", "1e-9", "100")
expect is_apart_by("5", "-5", "200")
