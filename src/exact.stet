// Exact numbers. Nothing is rounded before it's compared, since a rounding could carry a result
// across a design limit.
import big { Integer }
import decimal

// A fraction, which needn't be in its lowest terms.
pub data Ratio { top: Integer, bottom: Integer } where bottom.sign() > 0

// A Ratio as claims see it.
pub spec data Fraction { top: Int, bottom: Int }

pub spec fn Ratio.value(self) -> Fraction {
  Fraction { top: @top.value(), bottom: @bottom.value() }
}

pub fn whole(n: Int) -> Ratio {
  Ratio { top: Integer.from_int(n), bottom: Integer.from_int(1) }
}

pub fn Ratio.times(self, other: Ratio) -> Ratio {
  claim result.top.value() == @top.value() * other.top.value()
  claim result.bottom.value() == @bottom.value() * other.bottom.value()

  Ratio { top: @top.mul(other.top), bottom: @bottom.mul(other.bottom) }
}

pub fn Ratio.over(self, other: Ratio) -> Ratio {
  require other.top.sign() > 0

  Ratio { top: @top.mul(other.bottom), bottom: @bottom.mul(other.top) }
}

pub spec fn is_less(a: Fraction, b: Fraction) -> Bool { a.top * b.bottom < b.top * a.bottom }

pub fn Ratio.is_above(self, other: Ratio) -> Bool {
  claim result == is_less(other.value(), @value())

  @top.mul(other.bottom).compare(other.top.mul(@bottom)) > 0
}

// 100 |a - b| <= percent * max(|a|, |b|), with the denominators multiplied out.
pub spec fn is_close(a: Fraction, b: Fraction, percent: Fraction) -> Bool {
  is_near(a.top * b.bottom, b.top * a.bottom, percent)
}

// Whether two numbers differ by no more than a percentage of the larger one's size.
pub fn is_within(a: Ratio, b: Ratio, percent: Ratio) -> Bool {
  claim result == is_close(a.value(), b.value(), percent.value())

  (x, y) = (a.top.mul(b.bottom), b.top.mul(a.bottom))
  larger = if x.abs().compare(y.abs()) > 0 { x.abs() } else { y.abs() }
  x.sub(y).abs().mul_int(100).mul(percent.bottom).compare(percent.top.mul(larger)) <= 0
}

// |a - b| <= gap, with the denominators multiplied out.
pub spec fn is_in_reach(a: Fraction, b: Fraction, gap: Fraction) -> Bool {
  (x, y) = (a.top * b.bottom, b.top * a.bottom)
  max(x - y, y - x) * gap.bottom <= gap.top * (a.bottom * b.bottom)
}

pub fn Ratio.distance_to(self, other: Ratio) -> Ratio {
  claim every gap: Ratio {
    is_less(gap.value(), result.value()) != is_in_reach(@value(), other.value(), gap.value())
  }

  top = @top.mul(other.bottom).sub(other.top.mul(@bottom)).abs()
  Ratio { top, bottom: @bottom.mul(other.bottom) }
}

// Whether two fractions are one number, as 1/2 and 2/4 are.
pub spec fn is_same(a: Fraction, b: Fraction) -> Bool {
  a.bottom > 0 and b.bottom > 0 and a.top * b.bottom == b.top * a.bottom
}

pub proof fn closeness_ignores_form(a: Fraction, same: Fraction, b: Fraction, percent: Fraction) {
  require is_same(a, same), b.bottom > 0
  claim is_close(a, b, percent) == is_close(same, b, percent)
  claim is_close(b, a, percent) == is_close(b, same, percent)

  (x, y) = (a.top * b.bottom, b.top * a.bottom)
  (u, v) = (same.top * b.bottom, b.top * same.bottom)

  // The two pairs are the same, once each is scaled by the other's denominator.
  prove x * same.bottom == u * a.bottom and y * same.bottom == v * a.bottom
  scaling_keeps_closeness(x, y, same.bottom, percent)
  scaling_keeps_closeness(u, v, a.bottom, percent)
}

spec fn is_near(x: Int, y: Int, percent: Fraction) -> Bool {
  max(x - y, y - x) * 100 * percent.bottom <= percent.top * max(max(x, -x), max(y, -y))
}

proof fn scaling_keeps_closeness(x: Int, y: Int, scale: Int, percent: Fraction) {
  require scale > 0
  claim is_near(x * scale, y * scale, percent) == is_near(x, y, percent)

  (u, v) = (x * scale, y * scale)
  prove max(u - v, v - u) == max(x - y, y - x) * scale
}

pub proof fn reach_ignores_form(a: Fraction, same: Fraction, b: Fraction, gap: Fraction) {
  require is_same(a, same), b.bottom > 0
  claim is_in_reach(a, b, gap) == is_in_reach(same, b, gap)
  claim is_in_reach(b, a, gap) == is_in_reach(b, same, gap)

  (x, y) = (a.top * b.bottom, b.top * a.bottom)
  (u, v) = (same.top * b.bottom, b.top * same.bottom)
  prove x * same.bottom == u * a.bottom and y * same.bottom == v * a.bottom
  prove max(x - y, y - x) * same.bottom == max(u - v, v - u) * a.bottom
}

// A decimal number, such as 12.50 or -1.2e-7. It's shown just as it was written.
pub type Amount { written: Text, pub readonly exact: Ratio }
pub Amount is Equal

pub Amount is Shown {
  fn text(self) -> Text { @written }
}

const max_amount_bytes = 40
const max_exponent = 60

pub Amount is FromText {
  is_number = true
  misfit = "must be a decimal number of up to 40 characters, with an exponent from -60 to 60"

  fn read(text: Str) -> Amount? {
    if text.size > max_amount_bytes { return none }
    parts = try decimal.split(text)
    if parts.exponent.abs() > max_exponent { return none }

    size = try Integer.parse_decimal(parts.digits())
    digits = if parts.is_negative { size.neg() } else { size }
    shift = Integer.from_int(10).pow(parts.scale().abs())
    exact = if parts.scale() < 0 {
      Ratio { top: digits, bottom: shift }
    } else {
      Ratio { top: digits.mul(shift), bottom: Integer.from_int(1) }
    }

    Amount { written: text, exact }
  }
}
