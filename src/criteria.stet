// What a part's results are judged by, and when a pair of them raises a query.
import json { Json }
import ./exact { Amount, Ratio, is_less }
import ./names { Name }
import ./schedule { Schedule }
import ./units { Magnitude, Measure, Unit }

// A design limit. A result that's exactly on it meets it.
pub data Limit { at_least: Amount? = none, at_most: Amount? = none, unit: Unit }
  where at_least is not none or at_most is not none, "needs at_least or at_most",
    is_in_order(at_least, at_most), "at_least is above at_most"

fn is_in_order(at_least: Amount?, at_most: Amount?) -> Bool {
  not (at_least is some(low) and at_most is some(high) and low.exact.is_above(high.exact))
}

pub type Percent = Amount where is_percent(it.exact), "must be from 0 to 100"

fn is_percent(n: Ratio) -> Bool { n.top.sign() >= 0 and not n.is_above(exact.whole(100)) }

pub type Limits = Map<Name, Limit> where it.size <= 200, "can have at most 200 entries"

pub type Difference = Amount where it.exact.top.sign() >= 0, "can't be negative"

// The largest difference between two results that isn't worth discussing.
pub data Negligible { value: Difference, unit: Unit }

pub type Negligibles = Map<Name, Negligible> where it.size <= 200, "can have at most 200 entries"

pub data Criteria is Json {
  tolerance_percent: Percent,
  limits: Limits = Map(),
  schedule: Schedule = Schedule(),
  negligible: Negligibles = Map(),
}

// Whether a result meets the limit that has its name, if there is one.
pub spec fn Criteria.allows(self, name: Str, given: Magnitude) -> Bool {
  limit = @limits.get(name) else return true
  (if limit.at_least is some(low) { is_no_more(limit.unit.magnitude(low), given) })
    and (if limit.at_most is some(high) { is_no_more(given, limit.unit.magnitude(high)) })
}

pub spec fn is_no_more(a: Magnitude, b: Magnitude) -> Bool {
  a.dimension == b.dimension and not is_less(b.si, a.si)
}

// Whether two results differ by no more than the entry that has their name, if there is one.
pub spec fn Criteria.neglects(self, name: Str, a: Magnitude, b: Magnitude) -> Bool {
  @negligible.get(name) is some(entry) and covers(entry.unit.magnitude(entry.value), a, b)
}

pub spec fn covers(gap: Magnitude, a: Magnitude, b: Magnitude) -> Bool {
  a.dimension == gap.dimension
    and b.dimension == gap.dimension
    and exact.is_in_reach(a.si, b.si, gap.si)
}

// Whether two results for a quantity need no discussion.
pub spec fn Criteria.passes(self, name: Str, a: Magnitude, b: Magnitude) -> Bool {
  @allows(name, a)
    and @allows(name, b)
    and a.dimension == b.dimension
    and (exact.is_close(a.si, b.si, @tolerance_percent.exact.value()) or @neglects(name, a, b))
}

// A team may write a result in any unit. If it's the same amount, it gets the same verdict.
pub proof fn units_never_matter(
  criteria: Criteria,
  name: Str,
  a: Magnitude,
  same: Magnitude,
  other: Magnitude,
) {
  require a.dimension == same.dimension, exact.is_same(a.si, same.si), other.si.bottom > 0
  claim criteria.allows(name, a) == criteria.allows(name, same)
  claim criteria.passes(name, a, other) == criteria.passes(name, same, other)
  claim criteria.passes(name, other, a) == criteria.passes(name, other, same)

  exact.closeness_ignores_form(a.si, same.si, other.si, criteria.tolerance_percent.exact.value())
  if criteria.negligible.get(name) is some(entry) {
    exact.reach_ignores_form(a.si, same.si, other.si, entry.unit.magnitude(entry.value).si)
  }
}

// A Limit in SI units.
pub data Bounds { low: Measure?, high: Measure? }

pub fn Criteria.bounds(self, name: Str) -> Bounds {
  claim every given: Measure { is_inside(given, result) == @allows(name, given.value()) }

  limit = @limits.get(name) else return Bounds { low: none, high: none }
  Bounds {
    low: limit.at_least.map(amount => limit.unit.measure(amount)),
    high: limit.at_most.map(amount => limit.unit.measure(amount)),
  }
}

pub spec fn is_inside(given: Measure, bounds: Bounds) -> Bool {
  (if bounds.low is some(low) { is_no_more(low.value(), given.value()) })
    and (if bounds.high is some(high) { is_no_more(given.value(), high.value()) })
}

// A result of another dimension than the limit's doesn't meet it.
pub fn Bounds.admit(self, given: Measure) -> Bool {
  claim result == is_inside(given, self)

  if @low is some(low) and (given.dimension != low.dimension or low.si.is_above(given.si)) {
    return false
  }

  high = @high else return true
  given.dimension == high.dimension and not given.si.is_above(high.si)
}

// A quantity's negligible difference, in SI units.
pub fn Criteria.negligible_for(self, name: Str) -> Measure? {
  claim every a: Measure, b: Measure {
    is_negligible(a, b, result) == @neglects(name, a.value(), b.value())
  }

  entry = try @negligible.get(name)
  entry.unit.measure(entry.value)
}

pub spec fn is_negligible(a: Measure, b: Measure, negligible: Measure?) -> Bool {
  negligible is some(gap) and covers(gap.value(), a.value(), b.value())
}

// Why a quantity raises a query.
pub type Reason =
  | missing  // It's scheduled or has a design limit, and neither team gave it.
  | designer_only
  | checker_only
  | different_dimensions
  | opposite_sides_of_limit
  | beyond_tolerance
  | limit_not_met  // The results agree, and neither meets the limit.

pub Reason is Json

// Whether the two calculations differ here, which could explain a difference further on.
pub table Reason.is_divergence(self) -> Bool {
  :missing or :limit_not_met      => false
  :designer_only or :checker_only => true
  :different_dimensions or :opposite_sides_of_limit or :beyond_tolerance => true
}

// Returns none if the two results agree.
pub fn reason_to_query(
  designer: Measure?,
  checker: Measure?,
  bounds: Bounds,
  tolerance_percent: Ratio,
  negligible: Measure?,
) -> Reason? {
  // Results on opposite sides of a limit raise a query, however little they differ.
  claim if designer is some(a) and checker is some(b) and a.dimension == b.dimension {
    (result == :opposite_sides_of_limit) == (is_inside(a, bounds) != is_inside(b, bounds))
  }

  // Nothing passes unless both teams have worked it out, and both find it safe.
  claim (result is none)
    == (designer is some(a)
      and checker is some(b)
      and is_inside(a, bounds)
      and is_inside(b, bounds)
      and a.dimension == b.dimension
      and (exact.is_close(a.si.value(), b.si.value(), tolerance_percent.value())
        or is_negligible(a, b, negligible)))

  match (designer, checker) {
    (none, none) => :missing
    (some(_), none) => :designer_only
    (none, some(_)) => :checker_only
    (some(a), some(b)) => {
      if a.dimension != b.dimension { return :different_dimensions }
      is_met = bounds.admit(a)
      if is_met != bounds.admit(b) { return :opposite_sides_of_limit }
      is_neglected = negligible is some(gap)
        and gap.dimension == a.dimension
        and not a.si.distance_to(b.si).is_above(gap.si)
      if not is_neglected and not exact.is_within(a.si, b.si, tolerance_percent) {
        return :beyond_tolerance
      }

      if is_met { none } else { :limit_not_met }
    }
  }
}

// All that an entry can do is turn a difference beyond the tolerance into agreement.
pub proof fn an_entry_never_makes_a_disagreement(
  designer: Measure?,
  checker: Measure?,
  bounds: Bounds,
  tolerance_percent: Ratio,
  negligible: Measure,
) {
  claim {
    before = reason_to_query(designer, checker, bounds, tolerance_percent, none)
    after = reason_to_query(designer, checker, bounds, tolerance_percent, negligible)
    after == before or (before == :beyond_tolerance and (after is none or after == :limit_not_met))
  }
}
