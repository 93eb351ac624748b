// What several routes' replies have in common.
import json { Json }
import ./criteria { Reason }
import ./dispute { Positions, Status }
import ./names { Quantity }
import ./progress { Origin, Progress }
import ./record { Stamp }
import ./roles { Team }
import ./schedule { OwnNames }
import ./sheet { Figure }

pub data QueryView {
  reason: Reason,
  origin: Origin,
  status: Status,
  version: Stamp,
  positions: Positions,
}

pub fn query_view(progress: Progress, at: Int) -> QueryView? {
  dispute = try progress.disputes[at]
  QueryView {
    reason: try progress.review.findings[at].reason,
    origin: progress.origin(at),
    status: dispute.status(),
    version: progress.versions[at],
    positions: dispute.positions,
  }
}

pub data QuantityView is Json {
  quantity: Quantity,
  designer: Figure?,
  checker: Figure?,
  own_names: OwnNames,
  is_working: Bool,
  // It's rounded, and only for people to read.
  checker_in_designer_unit: F64?,
  // Reaching the same result by another route isn't a disagreement, so these raise no query.
  inputs_only_of_designer: List<Quantity>,
  inputs_only_of_checker: List<Quantity>,
  outdated_for: List<Team>,
  undermined_for: List<Team>,
  query: QueryView?,
}

pub fn quantity_view(progress: Progress, at: Int) -> QuantityView {
  review = progress.review
  finding = review.findings[at]
  (designer, checker) = (review.figure(at, :designer), review.figure(at, :checker))
  QuantityView {
    quantity: finding.quantity,
    checker_in_designer_unit: converted(checker, like: designer),
    inputs_only_of_designer: extra_inputs(designer, checker),
    inputs_only_of_checker: extra_inputs(checker, designer),
    designer,
    checker,
    own_names: review.own_names(at),
    is_working: progress.is_working[at],
    outdated_for: finding.outdated,
    undermined_for: progress.undermined[at],
    query: query_view(progress, at),
  }
}

fn converted(figure: Figure?, like: Figure?) -> F64? {
  (try like).unit.express((try figure).measure())
}

fn extra_inputs(figure: Figure?, other: Figure?) -> List<Quantity> {
  (some(ours), some(theirs)) = (figure, other) else return []
  shared = Set.of(theirs.derived_from)
  ours.derived_from.filter(input => not shared.has(input))
}

// A quantity that isn't settled, and why.
pub data UnsettledView is Json {
  quantity: Quantity,
  query: QueryView?,
  is_sealed: Bool,
  outdated_for: List<Team>,
  undermined_for: List<Team>,
}

pub fn unsettled_view(progress: Progress, at: Int) -> UnsettledView {
  finding = progress.review.findings[at]
  UnsettledView {
    quantity: finding.quantity,
    query: query_view(progress, at),
    is_sealed: finding.is_sealed,
    outdated_for: finding.outdated,
    undermined_for: progress.undermined[at],
  }
}

pub type PartStatus = sealed | unsettled | certified
