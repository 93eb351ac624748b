// The route that sets the two teams' results for a part side by side.
import error
import json { Json }
import server/http { Request, SignedIn }
import server/verbs { Verbs }
import ./access { Viewer }
import ./backing
import ./criteria { Reason }
import ./dispute { Positions, Status }
import ./names { Name, Quantity }
import ./progress { Origin, Progress }
import ./record { Stamp }
import ./review { Review, Sheets, Subject }
import ./roles { Team }
import ./schedule { OwnNames }
import ./sheet { Figure }
import ./state { database, State }

pub fn add_routes(edit router: http.Router<Text>) {
  router.read("GET /bridges/:bridge/parts/:part/comparison", show)
}

// It's the same for every viewer, since it only has the sheets of parts that are open.
pub fn progress_for(state: State, viewer: Viewer) -> Progress {
  claim backing.is_current(state.books(), viewer.bridge, result)
  claim backing.has_no_contested_working(state.books(), state.remarks, viewer.bridge, result)
  claim every at, finding in result.review.findings {
    if result.disputes[at] is some(dispute) {
      dispute.positions == state.positions_on(viewer.bridge, finding.quantity, result.versions[at])
    }
  }

  claim every at, finding in result.review.findings {
    if result.is_working[at] and finding.working_of is some(team) {
      saved = state.positions_on(viewer.bridge, finding.quantity, result.versions[at])
      saved.adopted() != team.other()
    }
  }

  var subjects = Map<Text, Subject>()
  for (name, sheets) in open_sheets(state, viewer) {
    invariant every done, subject in subjects {
      backing.is_saved(state.books(), viewer.bridge, done, subject)
    }

    part = state.latest_part(viewer.bridge, name) else panic("a listed part has criteria")
    subjects[name] = Subject { criteria: part.criteria, criteria_set_at: part.stamp, sheets }
  }

  Progress(
    Review(subjects),
    (quantity, version) => state.positions_on(viewer.bridge, quantity, version),
    (quantity, team) => state.is_contested(viewer.bridge, quantity, team),
  )
}

// Each part's name, and its sheets unless it's sealed.
pub fn open_sheets(state: State, viewer: Viewer) -> List<(Text, Sheets?)> {
  state.part_names(viewer.bridge).map(part => (part, both_sheets(state, viewer, part)))
}

fn both_sheets(state: State, viewer: Viewer, part: Str) -> Sheets? {
  claim if result is some(sheets) {
    backing.are_latest(state.books(), viewer.bridge, part, sheets)
  }

  by_designer = try access.read_submission(state, viewer, part, :designer, 1)
  by_checker = try access.read_submission(state, viewer, part, :checker, 1)
  Sheets {
    opened_at: max(by_designer.sheet.submitted_at, by_checker.sheet.submitted_at),
    designer: try access.latest_sheet(state, viewer, part, :designer),
    checker: try access.latest_sheet(state, viewer, part, :checker),
  }
}

pub fn require_open(state: State, viewer: Viewer, part: Str) {
  if state.part_revision(viewer.bridge, part) == 0 { fail error.not_found() }
  if not state.is_open(viewer.bridge, part) { fail access.sealed() }
}

pub data QueryView {
  reason: Reason,
  origin: Origin,
  status: Status,
  version: Stamp,
  positions: Positions,
}

pub fn query_view(progress: Progress, at: Int) -> QueryView? {
  dispute = try progress.disputes[at]
  QueryView {
    reason: try progress.review.findings[at].reason,
    origin: progress.origin(at),
    status: dispute.status(),
    version: progress.versions[at],
    positions: dispute.positions,
  }
}

pub data QuantityView is Json {
  quantity: Quantity,
  designer: Figure?,
  checker: Figure?,
  own_names: OwnNames,
  is_working: Bool,
  // It's rounded, and only for people to read.
  checker_in_designer_unit: F64?,
  // Reaching the same result by another route isn't a disagreement, so these raise no query.
  inputs_only_of_designer: List<Quantity>,
  inputs_only_of_checker: List<Quantity>,
  outdated_for: List<Team>,
  undermined_for: List<Team>,
  query: QueryView?,
}

pub fn quantity_view(progress: Progress, at: Int) -> QuantityView {
  review = progress.review
  finding = review.findings[at]
  (designer, checker) = (review.figure(at, :designer), review.figure(at, :checker))
  QuantityView {
    quantity: finding.quantity,
    checker_in_designer_unit: converted(checker, like: designer),
    inputs_only_of_designer: extra_inputs(designer, checker),
    inputs_only_of_checker: extra_inputs(checker, designer),
    designer,
    checker,
    own_names: review.own_names(at),
    is_working: progress.is_working[at],
    outdated_for: finding.outdated,
    undermined_for: progress.undermined[at],
    query: query_view(progress, at),
  }
}

fn converted(figure: Figure?, like: Figure?) -> F64? {
  (try like).unit.express((try figure).measure())
}

fn extra_inputs(figure: Figure?, other: Figure?) -> List<Quantity> {
  (some(ours), some(theirs)) = (figure, other) else return []
  shared = Set.of(theirs.derived_from)
  ours.derived_from.filter(input => not shared.has(input))
}

data Comparison is Json { part: Text, quantities: List<QuantityView> }

fn show(caller: SignedIn<Text>, request: Request, bridge: Str, part: Name) -> Comparison {
  database.read(request, state => {
    viewer = access.viewer_for(state, caller, bridge)
    require_open(state, viewer, part)
    progress = progress_for(state, viewer)
    Comparison {
      part,
      quantities: progress.review.in_part(part).map(at => quantity_view(progress, at)),
    }
  })
}
