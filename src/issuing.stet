// Issuing and reopening certificates.
import json { Json }
import ./access { Viewer }
import ./backing { certified_version }
import ./clearance { Clearance }
import ./loading
import ./names { Quantity }
import ./record { Stamp }
import ./state { Certificate, Reopening, State }

// These are parts' names. A part is in both if its revised figures are settled already.
pub data Changes is Json { reopened: List<Text> = [], issued: List<Text> = [] }

spec fn only_adds_and_reopens(before: State, after: State) -> Bool {
  identical(after, State { ..before, certificates: after.certificates })
    and every key: (Text, Text, Int) {
      if before.certificates.row(key) is some(was) {
        after.certificates.row(key) is some(now)
          and (identical(was, now) or was == Certificate { ..now, reopened: none })
      }
    }
}

// The version of the certificate that has this key, if it has just been added.
spec fn newly_issued(before: State, after: State, key: (Text, Text, Int)) -> Stamp? {
  if before.certificates.row(key) is none { after.certificates.row(key)?.version } else { none }
}

// Brings all of a bridge's certificates up to date. Call it in any change that saves criteria or a
// sheet, or that decides a query. `decided` is the quantity of that query.
pub fn update(
  edit state: State,
  viewer: Viewer,
  changed_part: Str,
  now: Moment,
  decided: Quantity? = none,
) -> Changes {
  claim only_adds_and_reopens(old state, state)
  claim if backing.backs_other_bridges(old state.books(), viewer.bridge) {
    backing.backs_every_certificate(state.books())
  }

  claim backing.issues_on_nothing_contested(old state.books(), state.books(), state.remarks)

  clearance = Clearance(loading.progress_for(state, viewer))

  // A certificate from an earlier build may rest on that query, and wasn't issued on its decision.
  stale = decided.map(quantity => clearance.progress.review.parts_resting_on(quantity)) else Set()

  var changes = Changes {}
  reopening = Reopening { part: changed_part, signed: viewer.sign(now) }
  parts = state.part_names(viewer.bridge)
  for done, part in parts {
    invariant only_adds_and_reopens(old state, state)
    invariant every key: (Text, Text, Int) {
      if newly_issued(old state, state, key) is some(version) {
        key.0 == viewer.bridge and clearance.clears(key.1, version)
      }
    }

    invariant every bridge: Text {
      every other: Text {
        if bridge == viewer.bridge and parts[..done].has(other) {
          if certified_version(state.books(), bridge, other) is some(version) {
            clearance.clears(other, version)
          }
        } else {
          certified_version(state.books(), bridge, other)
            == certified_version(old state.books(), bridge, other)
        }
      }
    }

    cleared = clearance.version(part)
    certify(edit state, viewer.bridge, part, cleared, stale.has(part), reopening, edit changes)
  }

  proof backing.undisturbed_stay_backed(old state.books(), state.books())
  prove backing.is_current(state.books(), viewer.bridge, clearance.progress)
  prove backing.has_no_contested_working(
    state.books(),
    state.remarks,
    viewer.bridge,
    clearance.progress,
  )
  prove every part in parts { backing.is_backed(state.books(), viewer.bridge, part) }
  changes
}

// Leaves the part with a certificate for the version that's `cleared`, or with none. One that's
// stale is replaced even if it has that version.
fn certify(
  edit state: State,
  bridge: Str,
  part: Str,
  cleared: Stamp?,
  is_stale: Bool,
  reopened: Reopening,
  edit changes: Changes,
) {
  claim certified_version(state.books(), bridge, part) == cleared
  claim only_adds_and_reopens(old state, state)
  claim every key: (Text, Text, Int) {
    if newly_issued(old state, state, key) is some(version) {
      key.0 == bridge and key.1 == part and cleared == version
    }
  }

  claim every other_bridge: Text {
    every other: Text {
      (other_bridge == bridge and other == part)
        or certified_version(state.books(), other_bridge, other)
          == certified_version(old state.books(), other_bridge, other)
    }
  }

  if state.standing_certificate(bridge, part) is some((number, standing)) {
    if cleared == standing.version and not is_stale { return }
    state.certificates.put((bridge, part, number), Certificate { ..standing, reopened })
    changes.reopened.push(part)
  }

  certificate = Certificate {
    version: cleared else return,
    issued_at: reopened.signed.at,
    criteria_revision: state.part_revision(bridge, part),
    designer_revision: state.sheet_revision(bridge, part, :designer),
    checker_revision: state.sheet_revision(bridge, part, :checker),
  }

  state.certificates.insert(
    (bridge, part, state.certificates.count_under((bridge, part)) + 1),
    certificate,
  )
  changes.issued.push(part)
}
