// How far the discussion of a bridge has got.
import ./derivation { never_falls }
import ./dispute { Dispute, Positions }
import ./record { Stamp }
import ./review { Finding, Review }

// Its lists number the quantities as the review does.
pub type Progress {
  pub readonly review: Review,
  // A quantity's version is when it, or anything that it's derived from, last changed. Answers and
  // rulings are about one version, so a revision sets aside all of those that come after it.
  pub readonly versions: List<Stamp>,
  // A quantity has one if it raises a query.
  pub readonly disputes: List<Dispute?>,
}
  claim @versions.size == @review.findings.size and @disputes.size == @review.findings.size
  claim @versions.size == @review.derivation.users.size
  claim every at, finding in @review.findings { @versions[at] >= finding.changed_at }
  claim never_falls(@review.derivation.users, @versions)
  claim every at, finding in @review.findings {
    (@disputes[at] is none) == (finding.reason is none)
      and if @disputes[at] is some(dispute) { dispute.sound == finding.sound }
  }

// `positions_on` is given a quantity and its version.
pub fn Progress.new(take review: Review, positions_on: fn(Str, Stamp) -> Positions) -> Progress {
  claim identical(result.review, old review)

  // Only the answers and rulings on a quantity's current version count.
  claim every at, finding in result.review.findings {
    if result.disputes[at] is some(dispute) {
      dispute.positions == positions_on(finding.quantity, result.versions[at])
    }
  }

  versions = review.derivation.highest_upstream(review.findings.map(finding => finding.changed_at))
  var disputes = List<Dispute?>()
  for at, finding in review.findings {
    disputes.push(finding.reason.map(_ => {
      Dispute { positions: positions_on(finding.quantity, versions[at]), sound: finding.sound }
    }))
  }

  Progress { review, versions, disputes }
}

pub spec fn is_beyond_dispute(progress: Progress, at: Int) -> Bool {
  progress.review.findings.get(at) is some(finding)
    and not finding.is_sealed
    and finding.outdated.size == 0
    and (finding.reason is none
      or (progress.disputes[at] is some(dispute) and dispute.status() is :settled))
}

// This is about the quantity alone, and not what it's derived from.
pub fn Progress.is_settled(self, at: Int) -> Bool {
  claim result == is_beyond_dispute(self, at)

  finding = @review.findings[at]
  if finding.is_sealed or not finding.outdated.is_empty() { return false }
  (@disputes[at] else return true).status() is :settled
}

// The quantities that aren't settled, with inputs first. Those in `later` come after another that
// isn't, and so may change or go away once that's been dealt with.
pub data Agenda { first: List<Int>, later: List<Int> }

pub fn Progress.agenda(self) -> Agenda {
  is_unsettled = List.filled_by(@versions.size, at => not @is_settled(at))
  has_to_wait = @review.derivation.comes_after(is_unsettled)
  unsettled = @review.derivation.in_order().filter(at => is_unsettled[at])
  Agenda {
    first: unsettled.filter(at => not has_to_wait[at]),
    later: unsettled.filter(at => has_to_wait[at]),
  }
}
