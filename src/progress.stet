// How far the discussion of a bridge has got.
import ./derivation { never_falls }
import ./dispute { Dispute, Positions }
import ./names { Quantity }
import ./record { Stamp }
import ./review { Finding, Review }
import ./roles { Team }

// Its lists number the quantities as the review does.
pub type Progress {
  pub readonly review: Review,
  // A quantity's version is when it, or anything that it's derived from, last changed. Answers and
  // rulings are about one version, so a revision sets aside all of those that come after it.
  pub readonly versions: List<Stamp>,
  // A quantity has one if it raises a query.
  pub readonly disputes: List<Dispute?>,
  // For each quantity, the teams that derived it from a rejected figure, by their own inputs.
  pub readonly undermined: List<List<Team>>,
}
  claim @versions.size == @review.findings.size and @disputes.size == @review.findings.size
  claim @versions.size == @review.derivation.users.size and @versions.size == @undermined.size
  claim every at, finding in @review.findings { @versions[at] >= finding.changed_at }
  claim never_falls(@review.derivation.users, @versions)
  claim every at, finding in @review.findings {
    (@disputes[at] is none) == (finding.reason is none)
      and if @disputes[at] is some(dispute) {
        every team: Team {
          dispute.sound.has(team) == (finding.sound.has(team) and not @undermined[at].has(team))
        }
      }
  }
  // A figure is undermined if one of its own inputs is rejected or undermined.
  claim every team: Team {
    every input in 0..@undermined.size {
      every user in 0..@undermined.size {
        if @review.derives(team, input, user)
            and (is_rejected(@disputes[input]?.positions, team) or @undermined[input].has(team)) {
          @undermined[user].has(team)
        }
      }
    }
  }

// `positions_on` is given a quantity and its version.
pub fn Progress.new(take review: Review, positions_on: fn(Str, Stamp) -> Positions) -> Progress {
  claim identical(result.review, old review)

  // Only the answers and rulings on a quantity's current version count.
  claim every at, finding in result.review.findings {
    if result.disputes[at] is some(dispute) {
      dispute.positions == positions_on(finding.quantity, result.versions[at])
    }
  }

  versions = review.derivation.highest_upstream(review.findings.map(finding => finding.changed_at))
  var positions = List<Positions?>()
  for at, finding in review.findings {
    positions.push(finding.reason.map(_ => positions_on(finding.quantity, versions[at])))
  }

  by_team = [
    undermined_figures(review, positions, :designer),
    undermined_figures(review, positions, :checker),
  ]
  undermined = List.filled_by(versions.size, at => Team.all.filter(team => by_team[Int(team)][at]))
  disputes = List.filled_by(versions.size, at => positions[at].map(taken => Dispute {
    positions: taken,
    sound: review.findings[at].sound.filter(team => not undermined[at].has(team)),
  }))

  Progress { review, versions, disputes, undermined }
}

// Whether there's a query, which has been decided for the other team.
fn is_rejected(positions: Positions?, team: Team) -> Bool { positions?.adopted() == team.other() }

// Whether the team's figure for each quantity is undermined.
fn undermined_figures(review: Review, positions: [Positions?], team: Team) -> List<Bool> {
  require positions.size == review.findings.size
  claim result.size == positions.size
  claim every input in 0..result.size {
    every user in 0..result.size {
      if review.derives(team, input, user)
          and (is_rejected(positions[input], team) or result[input]) {
        result[user]
      }
    }
  }

  rejected = positions.map(taken => is_rejected(taken, team))
  if not rejected.has(true) { return rejected }
  review.derivation_by(team).derived_from_any(rejected)
}

// The rejected quantities that undermine either team's figure for this one, in order of name.
pub fn Progress.rejected_inputs(self, at: Int) -> List<Quantity> {
  // Only one team's figure for a quantity can be rejected, so none is found twice.
  found = @undermined[at].flat_map(team => {
    inputs = @review.derivation_by(team).before(at)
    inputs.filter(input => is_rejected(@disputes[input]?.positions, team))
  })

  found.map(input => @review.findings[input].quantity).sorted()
}

pub spec fn is_beyond_dispute(progress: Progress, at: Int) -> Bool {
  progress.review.findings.get(at) is some(finding)
    and not finding.is_sealed
    and finding.outdated.size == 0
    and (any team: Team { not progress.undermined[at].has(team) })
    and (finding.reason is none
      or (progress.disputes[at] is some(dispute) and dispute.status() is :settled))
}

// What it's derived from may still be unsettled.
pub fn Progress.is_settled(self, at: Int) -> Bool {
  claim result == is_beyond_dispute(self, at)

  finding = @review.findings[at]
  if finding.is_sealed or not finding.outdated.is_empty() { return false }
  if Team.all.all(team => @undermined[at].has(team)) { return false }
  (@disputes[at] else return true).status() is :settled
}

// The quantities that aren't settled, with inputs first. Those in `later` come after another that
// isn't, and so may change or go away once that's been dealt with.
pub data Agenda { first: List<Int>, later: List<Int> }

pub fn Progress.agenda(self) -> Agenda {
  is_unsettled = List.filled_by(@versions.size, at => not @is_settled(at))
  has_to_wait = @review.derivation.comes_after(is_unsettled)
  unsettled = @review.derivation.in_order().filter(at => is_unsettled[at])
  Agenda {
    first: unsettled.filter(at => not has_to_wait[at]),
    later: unsettled.filter(at => has_to_wait[at]),
  }
}
