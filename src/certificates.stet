// Issuing and reopening certificates, and the routes that show them.
import error
import json { Json }
import server/http { Request, SignedIn }
import server/verbs { Verbs }
import ./access { Viewer }
import ./agenda { Item }
import ./bridges { Wanted }
import ./clearance { Clearance }
import ./comparisons
import ./dispute { Positions }
import ./names { Name, Quantity }
import ./progress { Progress }
import ./roles { Team }
import ./state { database, Certificate, Reopening, State }

pub fn add_routes(edit router: http.Router<Text>) {
  router.read("GET /bridges/:bridge", show_bridge)
  router.read("GET /bridges/:bridge/parts/:part/certificate", show)
  router.read("GET /bridges/:bridge/parts/:part/certificates", list)
}

// These are parts' names. A part is in both if its revised figures are settled already.
pub data Changes is Json { reopened: List<Text> = [], issued: List<Text> = [] }

// Brings all of a bridge's certificates up to date. Call it in any change that saves criteria or a
// sheet, or that settles a query.
pub fn update(edit state: State, viewer: Viewer, changed_part: Str, now: Moment) -> Changes {
  clearance = Clearance(comparisons.progress_for(state, viewer))
  bridge = viewer.bridge
  var changes = Changes {}
  for part in state.part_names(bridge) {
    cleared = clearance.version(part)
    if state.standing_certificate(bridge, part) is some((number, standing)) {
      if cleared == standing.version { continue }
      reopened = Reopening { part: changed_part, signed: viewer.sign(now) }
      state.certificates.put((bridge, part, number), Certificate { ..standing, reopened })
      changes.reopened.push(part)
    }

    certificate = Certificate {
      version: cleared else continue,
      issued_at: now,
      criteria_revision: state.part_revision(bridge, part),
      designer_revision: state.sheet_revision(bridge, part, :designer),
      checker_revision: state.sheet_revision(bridge, part, :checker),
    }

    state.certificates.insert(
      (bridge, part, state.certificates.count_under((bridge, part)) + 1),
      certificate,
    )
    changes.issued.push(part)
  }

  changes
}

type PartStatus = sealed | unsettled | certified

fn status(state: State, bridge: Str, part: Str) -> PartStatus {
  if state.standing_certificate(bridge, part) is not none { return :certified }
  if state.is_open(bridge, part) { :unsettled } else { :sealed }
}

data PartSummary { part: Text, status: PartStatus, submitted_by: List<Team> }
data Overview is Json { id: Text, name: Text, parts: List<PartSummary> }

fn show_bridge(caller: SignedIn<Text>, request: Request, bridge: Str) -> Overview {
  database.read(request, state => {
    _ = access.viewer_for(state, caller, bridge)
    parts = state.part_names(bridge).map(part => PartSummary {
      part,
      status: status(state, bridge, part),
      submitted_by: Team.all.filter(team => state.sheet_revision(bridge, part, team) > 0),
    })

    Overview { id: bridge, name: error.found(state.bridges.get(bridge)).name, parts }
  })
}

// A figure that a certificate rests on. It has positions if it was settled by way of a query.
data Support { quantity: Quantity, designer: Text?, checker: Text?, positions: Positions? }

fn support(progress: Progress, at: Int) -> Support {
  Support {
    quantity: progress.review.findings[at].quantity,
    designer: progress.review.figure(at, :designer)?.text(),
    checker: progress.review.figure(at, :checker)?.text(),
    positions: progress.disputes[at]?.positions,
  }
}

data Standing is Json {
  status: PartStatus,
  number: Int? = none,
  certificate: Certificate? = none,
  rests_on: List<Support> = [],
  unsettled: List<Item> = [],
}

// Shows a part's certificate and all that it rests on, or else what's holding it up.
fn show(caller: SignedIn<Text>, request: Request, bridge: Str, part: Name) -> Standing {
  database.read(request, state => {
    viewer = access.viewer_for(state, caller, bridge)
    if state.part_revision(bridge, part) == 0 { fail error.not_found() }
    if not state.is_open(bridge, part) { return Standing { status: :sealed } }

    progress = comparisons.progress_for(state, viewer)
    supporting = progress.review.derivation.support(progress.review.in_part(part))
    if state.standing_certificate(bridge, part) is some((number, certificate)) {
      rests_on = supporting.map(at => support(progress, at))
      return Standing { status: :certified, number, certificate, rests_on }
    }

    unsettled = supporting.filter(at => not progress.is_settled(at))
    Standing { status: :unsettled, unsettled: unsettled.map(at => agenda.item(progress, at)) }
  })
}

data Numbered { number: Int, certificate: Certificate }
data History is Json { certificates: List<Numbered>, next: Text? }

// The newest is first.
fn list(
  caller: SignedIn<Text>,
  request: Request,
  bridge: Str,
  part: Name,
  wanted: Wanted,
) -> History {
  database.read(request, state => {
    _ = access.viewer_for(state, caller, bridge)
    if state.part_revision(bridge, part) == 0 { fail error.not_found() }
    rows = state.certificates.all().under((bridge, part)).reversed()
    page = rows.page(wanted.from, wanted.limit, ((_, _, number), certificate) => Numbered {
      number,
      certificate,
    })

    History { certificates: page.items, next: page.next }
  })
}
