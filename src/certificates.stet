// Issuing and reopening certificates, and the routes that show them.
import error
import json { Json }
import server/http { Request, SignedIn }
import server/verbs { Verbs }
import ./access { Viewer }
import ./backing { certified_version }
import ./clearance { Clearance }
import ./dispute { Positions }
import ./loading
import ./names { Name, Quantity }
import ./params { WhichPage }
import ./progress { Progress }
import ./record { Stamp }
import ./refusals
import ./roles { Team }
import ./schedule { OwnNames }
import ./state { database, Certificate, Reopening, State }
import ./views { UnsettledView }

pub fn add_routes(edit router: http.Router<Text>) {
  router.read("GET /bridges/:bridge", show_bridge)
  router.read("GET /bridges/:bridge/parts/:part/certificate", show)
  router.read("GET /bridges/:bridge/parts/:part/certificates", list)
}

// These are parts' names. A part is in both if its revised figures are settled already.
pub data Changes is Json { reopened: List<Text> = [], issued: List<Text> = [] }

spec fn only_adds_and_reopens(before: State, after: State) -> Bool {
  identical(after, State { ..before, certificates: after.certificates })
    and every key: (Text, Text, Int) {
      if before.certificates.row(key) is some(was) {
        after.certificates.row(key) is some(now)
          and (identical(was, now) or was == Certificate { ..now, reopened: none })
      }
    }
}

// The version of the certificate that has this key, if it has just been added.
spec fn newly_issued(before: State, after: State, key: (Text, Text, Int)) -> Stamp? {
  if before.certificates.row(key) is none { after.certificates.row(key)?.version } else { none }
}

// Brings all of a bridge's certificates up to date. Call it in any change that saves criteria or a
// sheet, or that decides a query. `decided` is the quantity of that query.
pub fn update(
  edit state: State,
  viewer: Viewer,
  changed_part: Str,
  now: Moment,
  decided: Quantity? = none,
) -> Changes {
  claim only_adds_and_reopens(old state, state)
  claim if backing.backs_other_bridges(old state.books(), viewer.bridge) {
    backing.backs_every_certificate(state.books())
  }

  claim backing.issues_on_nothing_contested(old state.books(), state.books(), state.remarks)

  clearance = Clearance(loading.progress_for(state, viewer))

  // A certificate from an earlier build may rest on that query, and wasn't issued on its decision.
  stale = decided.map(quantity => clearance.progress.review.parts_resting_on(quantity)) else Set()

  var changes = Changes {}
  reopening = Reopening { part: changed_part, signed: viewer.sign(now) }
  parts = state.part_names(viewer.bridge)
  for done, part in parts {
    invariant only_adds_and_reopens(old state, state)
    invariant every key: (Text, Text, Int) {
      if newly_issued(old state, state, key) is some(version) {
        key.0 == viewer.bridge and clearance.clears(key.1, version)
      }
    }

    invariant every bridge: Text {
      every other: Text {
        if bridge == viewer.bridge and parts[..done].has(other) {
          if certified_version(state.books(), bridge, other) is some(version) {
            clearance.clears(other, version)
          }
        } else {
          certified_version(state.books(), bridge, other)
            == certified_version(old state.books(), bridge, other)
        }
      }
    }

    cleared = clearance.version(part)
    certify(edit state, viewer.bridge, part, cleared, stale.has(part), reopening, edit changes)
  }

  proof backing.undisturbed_stay_backed(old state.books(), state.books())
  prove backing.is_current(state.books(), viewer.bridge, clearance.progress)
  prove backing.has_no_contested_working(
    state.books(),
    state.remarks,
    viewer.bridge,
    clearance.progress,
  )
  prove every part in parts { backing.is_backed(state.books(), viewer.bridge, part) }
  changes
}

// Leaves the part with a certificate for the version that's `cleared`, or with none. One that's
// stale is replaced even if it has that version.
fn certify(
  edit state: State,
  bridge: Str,
  part: Str,
  cleared: Stamp?,
  is_stale: Bool,
  reopened: Reopening,
  edit changes: Changes,
) {
  claim certified_version(state.books(), bridge, part) == cleared
  claim only_adds_and_reopens(old state, state)
  claim every key: (Text, Text, Int) {
    if newly_issued(old state, state, key) is some(version) {
      key.0 == bridge and key.1 == part and cleared == version
    }
  }

  claim every other_bridge: Text {
    every other: Text {
      (other_bridge == bridge and other == part)
        or certified_version(state.books(), other_bridge, other)
          == certified_version(old state.books(), other_bridge, other)
    }
  }

  if state.standing_certificate(bridge, part) is some((number, standing)) {
    if cleared == standing.version and not is_stale { return }
    state.certificates.put((bridge, part, number), Certificate { ..standing, reopened })
    changes.reopened.push(part)
  }

  certificate = Certificate {
    version: cleared else return,
    issued_at: reopened.signed.at,
    criteria_revision: state.part_revision(bridge, part),
    designer_revision: state.sheet_revision(bridge, part, :designer),
    checker_revision: state.sheet_revision(bridge, part, :checker),
  }

  state.certificates.insert(
    (bridge, part, state.certificates.count_under((bridge, part)) + 1),
    certificate,
  )
  changes.issued.push(part)
}

type PartStatus = sealed | unsettled | certified

fn status(state: State, bridge: Str, part: Str) -> PartStatus {
  if state.standing_certificate(bridge, part) is not none { return :certified }
  if state.is_open(bridge, part) { :unsettled } else { :sealed }
}

data PartSummary { part: Text, status: PartStatus, submitted_by: List<Team> }
data Overview is Json { id: Text, name: Text, parts: List<PartSummary> }

fn show_bridge(caller: SignedIn<Text>, request: Request, bridge: Str) -> Overview {
  database.read(request, state => {
    _ = access.viewer_for(state, caller, bridge)
    parts = state.part_names(bridge).map(part => PartSummary {
      part,
      status: status(state, bridge, part),
      submitted_by: Team.all.filter(team => state.sheet_revision(bridge, part, team) > 0),
    })

    Overview { id: bridge, name: error.found(state.bridges.get(bridge)).name, parts }
  })
}

// A figure that a certificate rests on. It has positions if it was settled by way of a query.
data Support {
  quantity: Quantity,
  designer: Text?,
  checker: Text?,
  own_names: OwnNames,
  is_working: Bool,
  positions: Positions?,
  revised_after_opening: List<Team>,
}

// Without being revised, a figure can become working, and its undecided query can get answers. A
// standing certificate mustn't change, so this shows only a decision, and that in place of working.
fn support(state: State, bridge: Str, progress: Progress, at: Int) -> Support {
  finding = progress.review.findings[at]
  saved =
    finding.reason.map(_ => state.positions_on(bridge, finding.quantity, progress.versions[at]))
  is_decided = saved?.adopted() is not none
  Support {
    quantity: finding.quantity,
    designer: progress.review.figure_text(at, :designer),
    checker: progress.review.figure_text(at, :checker),
    own_names: progress.review.own_names(at),
    is_working: finding.working_of is not none and not is_decided,
    positions: if is_decided { saved } else { none },
    revised_after_opening: progress.review.revised_after_opening(at),
  }
}

data Standing is Json {
  status: PartStatus,
  number: Int? = none,
  certificate: Certificate? = none,
  rests_on: List<Support> = [],
  unsettled: List<UnsettledView> = [],
}

// Shows a part's certificate and all that it rests on, or else what's holding it up.
fn show(caller: SignedIn<Text>, request: Request, bridge: Str, part: Name) -> Standing {
  database.read(request, state => {
    viewer = access.viewer_for(state, caller, bridge)
    refusals.check_part_exists(state, bridge, part)
    if not state.is_open(bridge, part) { return Standing { status: :sealed } }

    progress = loading.progress_for(state, viewer)
    supporting = progress.review.derivation.support(progress.review.in_part(part))
    if state.standing_certificate(bridge, part) is some((number, certificate)) {
      rests_on =
        progress.review.in_fixed_order(supporting).map(at => support(state, bridge, progress, at))
      return Standing { status: :certified, number, certificate, rests_on }
    }

    unsettled = supporting.filter(at => not progress.is_settled(at))
    Standing {
      status: :unsettled,
      unsettled: unsettled.map(at => views.unsettled_view(progress, at)),
    }
  })
}

data Numbered { number: Int, certificate: Certificate }
data History is Json { certificates: List<Numbered>, next: Text? }

// The newest is first.
fn list(
  caller: SignedIn<Text>,
  request: Request,
  bridge: Str,
  part: Name,
  which: WhichPage,
) -> History {
  database.read(request, state => {
    _ = access.viewer_for(state, caller, bridge)
    refusals.check_part_exists(state, bridge, part)
    rows = state.certificates.all().under((bridge, part)).reversed()
    page = rows.page(which.from, which.limit, ((_, _, number), certificate) => Numbered {
      number,
      certificate,
    })

    History { certificates: page.items, next: page.next }
  })
}
