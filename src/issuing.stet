// Issuing and reopening certificates.
import json { Json }
import ./access { Viewer }
import ./backing { certified_version }
import ./clearance { Clearance }
import ./loading
import ./record { Stamp }
import ./review { Finding, Review }
import ./state { Certificate, Reopening, State }

// These are parts' names. A part is in both if its revised figures are settled already.
pub data Changes is Json { reopened: List<Text> = [], issued: List<Text> = [] }

spec fn only_adds_and_reopens(before: State, after: State) -> Bool {
  identical(after, State { ..before, certificates: after.certificates })
    and every key: (Text, Text, Int) {
      if before.certificates.row(key) is some(was) {
        after.certificates.row(key) is some(now)
          and (identical(was, now) or was == Certificate { ..now, reopened: none })
      }
    }
}

// The version of the certificate that has this key, if it has just been added.
spec fn newly_issued(before: State, after: State, key: (Text, Text, Int)) -> Stamp? {
  if before.certificates.row(key) is none { after.certificates.row(key)?.version } else { none }
}

// Brings all of a bridge's certificates up to date. Call it in any change that saves criteria or a
// sheet.
pub fn update(edit state: State, viewer: Viewer, changed_part: Str, now: Moment) -> Changes {
  claim only_adds_and_reopens(old state, state)
  claim if backing.backs_other_bridges(old state.books(), viewer.bridge) {
    backing.backs_every_certificate(state.books())
  }

  claim backing.issues_on_nothing_contested(old state.books(), state.books(), state.remarks)

  clearance = Clearance(loading.progress_for(state, viewer))
  var changes = Changes {}
  reopening = Reopening { part: changed_part, signed: viewer.sign(now) }
  parts = state.part_names(viewer.bridge)
  for done, part in parts {
    invariant only_adds_and_reopens(old state, state)
    invariant every key: (Text, Text, Int) {
      if newly_issued(old state, state, key) is some(version) {
        key.0 == viewer.bridge and clearance.clears(key.1, version)
      }
    }

    invariant every bridge: Text {
      every other: Text {
        if bridge == viewer.bridge and parts[..done].has(other) {
          if certified_version(state.books(), bridge, other) is some(version) {
            clearance.clears(other, version)
          }
        } else {
          certified_version(state.books(), bridge, other)
            == certified_version(old state.books(), bridge, other)
        }
      }
    }

    certify(edit state, viewer.bridge, part, clearance.version(part), reopening, edit changes)
  }

  proof backing.undisturbed_stay_backed(old state.books(), state.books())
  prove backing.is_current(state.books(), viewer.bridge, clearance.progress)
  prove backing.has_no_contested_working(
    state.books(),
    state.remarks,
    viewer.bridge,
    clearance.progress,
  )
  prove every part in parts { backing.is_backed(state.books(), viewer.bridge, part) }
  changes
}

// Leaves the part with a certificate for the version that's `cleared`, or with none.
fn certify(
  edit state: State,
  bridge: Str,
  part: Str,
  cleared: Stamp?,
  reopened: Reopening,
  edit changes: Changes,
) {
  claim certified_version(state.books(), bridge, part) == cleared
  claim only_adds_and_reopens(old state, state)
  claim every key: (Text, Text, Int) {
    if newly_issued(old state, state, key) is some(version) {
      key.0 == bridge and key.1 == part and cleared == version
    }
  }

  claim every other_bridge: Text {
    every other: Text {
      (other_bridge == bridge and other == part)
        or certified_version(state.books(), other_bridge, other)
          == certified_version(old state.books(), other_bridge, other)
    }
  }

  if state.standing_certificate(bridge, part) is some((number, standing)) {
    if cleared == standing.version { return }
    state.certificates.put((bridge, part, number), Certificate { ..standing, reopened })
    changes.reopened.push(part)
  }

  certificate = Certificate {
    version: cleared else return,
    issued_at: reopened.signed.at,
    criteria_revision: state.part_revision(bridge, part),
    designer_revision: state.sheet_revision(bridge, part, :designer),
    checker_revision: state.sheet_revision(bridge, part, :checker),
  }

  state.certificates.insert(
    (bridge, part, state.certificates.count_under((bridge, part)) + 1),
    certificate,
  )
  changes.issued.push(part)
}

// Call this in place of `update` when a query has been decided. `review` is the bridge's.
pub fn update_after_decision(
  edit state: State,
  viewer: Viewer,
  review: Review,
  decided: Finding,
  now: Moment,
) -> Changes {
  reopening = Reopening { part: decided.part, signed: viewer.sign(now) }
  affected = review.parts_resting_on(decided.quantity)
  from_earlier_builds = reopen_old_certificates(edit state, viewer.bridge, affected, reopening)
  changes = update(edit state, viewer, decided.part, now)
  Changes { reopened: (from_earlier_builds + changes.reopened).sorted(), issued: changes.issued }
}

// This is only for old data. No certificate is issued on an undecided query now, but an earlier
// build issued them on contested working. Deciding that query changes no version, so `update` could
// leave one standing, to show a decision that came after it. Returns the parts that had one.
fn reopen_old_certificates(
  edit state: State,
  bridge: Str,
  resting_on_query: Set<Text>,
  reopened: Reopening,
) -> List<Text> {
  claim only_adds_and_reopens(old state, state)
  claim every key: (Text, Text, Int) { newly_issued(old state, state, key) is none }
  claim if backing.backs_every_certificate(old state.books()) {
    backing.backs_every_certificate(state.books())
  }

  var changes = Changes {}
  for part in resting_on_query {
    invariant only_adds_and_reopens(old state, state)
    invariant every key: (Text, Text, Int) { newly_issued(old state, state, key) is none }
    invariant every other_bridge: Text {
      every other: Text {
        certified_version(state.books(), other_bridge, other) is none
          or certified_version(state.books(), other_bridge, other)
            == certified_version(old state.books(), other_bridge, other)
      }
    }

    certify(edit state, bridge, part, cleared: none, reopened: reopened, changes: edit changes)
  }

  proof backing.undisturbed_stay_backed(old state.books(), state.books())
  changes.reopened
}
