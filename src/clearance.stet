// Which parts may have a certificate.
part support

import ./derivation { never_falls }
import ./dispute { Dispute }
import ./names { Quantity }
import ./progress { Progress, is_beyond_dispute }
import ./record { Stamp }
import ./review { Review, Subject, lists }
import ./roles { Team }

pub type Clearance {
  pub readonly progress: Progress,
  // It's 1 for a quantity that isn't settled, or is derived from one that isn't, and otherwise 0.
  doubts: List<Int>,
}
  claim @doubts.size == @progress.versions.size
  claim every at in 0..@doubts.size { @doubts[at] > 0 or is_beyond_dispute(@progress, at) }
  claim never_falls(@progress.review.derivation.users, @doubts)

pub fn Clearance.new(take progress: Progress) -> Clearance {
  claim identical(result.progress, old progress)

  own = List.filled_by(progress.versions.size, at => if progress.is_settled(at) { 0 } else { 1 })
  doubts = progress.review.derivation.highest_upstream(own)
  Clearance { progress, doubts }
}

// The part is open, none of its quantities is in doubt, and nothing has changed since `version`.
pub spec fn Clearance.clears(self, part: Str, version: Stamp) -> Bool {
  @progress.review.subjects.get(part) is some(subject)
    and subject.sheets is not none
    and (every team: Team {
      every _, stamp in subject.sheet(team).changed_at { stamp <= version }
    })
    and every at, finding in @progress.review.findings {
      if finding.part == part { @doubts[at] <= 0 and @progress.versions[at] <= version }
    }
}

// The version of a part that a certificate may be issued for, or none if it may not have one. It's
// when the part, or anything that it's derived from, last changed. A certificate stands for just
// as long as this stays the same.
pub fn Clearance.version(self, part: Str) -> Stamp? {
  claim if result is some(version) { @clears(part, version) }

  sheets = try @progress.review.subjects.get(part)?.sheets

  // A figure that has been withdrawn has no finding, but that was a change to the part too.
  var latest = max(sheets.designer.last_changed_at(), sheets.checker.last_changed_at())
  for at, finding in @progress.review.findings {
    if finding.part != part { continue }
    if @doubts[at] > 0 { return none }
    latest = max(latest, @progress.versions[at])
  }

  latest
}
