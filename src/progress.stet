// How far the discussion of a bridge has got.
import json { Json }
import ./derivation { never_falls }
import ./dispute { Dispute, Positions }
import ./names { Quantity }
import ./record { Stamp }
import ./review { Finding, Review }
import ./roles { Team }
import ./working { Grounds }

// Its lists number the quantities as the review does.
pub type Progress {
  pub readonly review: Review,
  // A quantity's version is when it, or anything that it's derived from, last changed. Answers and
  // rulings are about one version, so a revision sets aside all of those that come after it.
  pub readonly versions: List<Stamp>,
  // The answers and ruling on that version, for each quantity that has a reason for a query.
  positions: List<Positions?>,
  // A quantity that's working raises no query, though it has a reason for one.
  pub readonly is_working: List<Bool>,
  // A quantity has one if it raises a query.
  pub readonly disputes: List<Dispute?>,
  // For each quantity, the teams that derived it from a rejected figure, by their own inputs.
  pub readonly undermined: List<List<Team>>,
  follows_divergence: List<Bool>,
}
  claim @is_working.size == @review.findings.size and @positions.size == @review.findings.size
  claim @versions.size == @review.findings.size and @disputes.size == @review.findings.size
  claim @versions.size == @review.derivation.users.size and @versions.size == @undermined.size
  claim every at, finding in @review.findings { @versions[at] >= finding.changed_at }
  claim never_falls(@review.derivation.users, @versions)
  claim every at, finding in @review.findings {
    (@disputes[at] is none) == (finding.reason is none or @is_working[at])
      and (if @is_working[at] { finding.working_candidate is not none })
      and if @disputes[at] is some(dispute) {
        every team: Team {
          dispute.sound.has(team) == (finding.sound.has(team) and not @undermined[at].has(team))
        }
      }
  }
  // A figure is undermined if one of its own inputs is rejected or undermined.
  claim every team: Team {
    every input in 0..@undermined.size {
      every user in 0..@undermined.size {
        if @review.derives(team, input, user)
            and (is_rejected(@disputes[input]?.positions, team) or @undermined[input].has(team)) {
          @undermined[user].has(team)
        }
      }
    }
  }

// `positions_on` is given a quantity and its version.
pub fn Progress.new(
  take review: Review,
  positions_on: fn(Str, Stamp) -> Positions,
  is_contested: fn(Str, Team) -> Bool,
) -> Progress {
  claim identical(result.review, old review)

  // Only the answers and rulings on a quantity's current version count.
  claim every at, finding in result.review.findings {
    if result.disputes[at] is some(dispute) {
      dispute.positions == positions_on(finding.quantity, result.versions[at])
    }
  }

  claim every at, finding in result.review.findings {
    result.is_working[at]
      == (finding.working_candidate is some(team)
        and finding.reason is not none
        and positions_on(finding.quantity, result.versions[at]).adopted() != team.other()
        and not is_contested(finding.quantity, team))
  }

  versions = review.derivation.highest_upstream(review.findings.map(finding => finding.changed_at))
  positions = List.filled_by(versions.size, at => {
    finding = review.findings[at]
    finding.reason.map(_ => positions_on(finding.quantity, versions[at]))
  })

  is_working = List.filled_by(versions.size, at => {
    working.is_working(review.findings[at], positions[at], is_contested)
  })

  // Working raises no query, so nobody's figure for it is rejected.
  rejected = List.filled_by(versions.size, at => {
    if is_working[at] { none } else { positions[at]?.adopted()?.other() }
  })

  by_team = [
    undermined_figures(review, rejected, :designer),
    undermined_figures(review, rejected, :checker),
  ]
  undermined = List.filled_by(versions.size, at => Team.all.filter(team => by_team[Int(team)][at]))
  disputes = List.filled_by(versions.size, at => {
    if is_working[at] {
      none
    } else {
      dispute_on(review.findings[at], positions[at], undermined[at])
    }
  })

  diverging = List.filled_by(versions.size, at => may_diverge(review.findings[at], is_working[at]))
  follows_divergence = review.derivation.comes_after(diverging)
  Progress { review, versions, positions, is_working, disputes, undermined, follows_divergence }
}

fn dispute_on(finding: Finding, positions: Positions?, undermined: [Team]) -> Dispute? {
  Dispute {
    positions: try positions,
    sound: finding.sound.filter(team => not undermined.has(team)),
  }
}

// It only means something for a quantity that a standing certificate rests on.
pub fn Progress.grounds(self, at: Int) -> Grounds {
  working.grounds(@review.findings[at], @positions[at])
}

// Whether it could explain a disagreement in something that's derived from it.
fn may_diverge(finding: Finding, is_working: Bool) -> Bool {
  finding.is_sealed or (finding.reason?.is_divergence() == true and not is_working)
}

fn Progress.may_diverge(self, at: Int) -> Bool {
  may_diverge(@review.findings[at], @is_working[at])
}

pub type Origin = original | may_follow
pub Origin is Json

// Results that agree, and only fail a limit, have no disagreement to inherit.
pub fn Progress.origin(self, at: Int) -> Origin {
  if @may_diverge(at) and @follows_divergence[at] { :may_follow } else { :original }
}

// The earlier quantities that could explain a disagreement in this one, earliest first.
pub fn Progress.possible_causes(self, at: Int) -> List<Quantity> {
  if @origin(at) is :original { return [] }
  earlier = @review.derivation.before(at).filter(other => @may_diverge(other))
  earlier.map(other => @review.findings[other].quantity)
}

// Whether there's a query, which has been decided for the other team.
fn is_rejected(positions: Positions?, team: Team) -> Bool { positions?.adopted() == team.other() }

// Whether the team's figure for each quantity is undermined, given whose figure for each is
// rejected.
fn undermined_figures(review: Review, rejected: [Team?], team: Team) -> List<Bool> {
  require rejected.size == review.findings.size
  claim result.size == rejected.size
  claim every input in 0..result.size {
    every user in 0..result.size {
      if review.derives(team, input, user) and (rejected[input] == team or result[input]) {
        result[user]
      }
    }
  }

  marks = rejected.map(loser => loser == team)
  if not marks.has(true) { return marks }
  review.derivation_by(team).derived_from_any(marks)
}

// The rejected quantities that undermine either team's figure for this one, in order of name.
pub fn Progress.rejected_inputs(self, at: Int) -> List<Quantity> {
  // Only one team's figure for a quantity can be rejected, so none is found twice.
  found = @undermined[at].flat_map(team => {
    inputs = @review.derivation_by(team).before(at)
    inputs.filter(input => is_rejected(@disputes[input]?.positions, team))
  })

  found.map(input => @review.findings[input].quantity).sorted()
}

pub spec fn is_beyond_dispute(progress: Progress, at: Int) -> Bool {
  progress.review.findings.get(at) is some(finding)
    and not finding.is_sealed
    and finding.outdated.size == 0
    and (any team: Team { not progress.undermined[at].has(team) })
    and (finding.reason is none
      or (progress.is_working[at] and progress.undermined[at].size == 0)
      or (progress.disputes[at] is some(dispute) and dispute.status() is :settled))
}

// What it's derived from may still be unsettled.
pub fn Progress.is_settled(self, at: Int) -> Bool {
  claim result == is_beyond_dispute(self, at)

  finding = @review.findings[at]
  if finding.is_sealed or not finding.outdated.is_empty() { return false }
  if @is_working[at] { return @undermined[at].is_empty() }
  if Team.all.all(team => @undermined[at].has(team)) { return false }
  (@disputes[at] else return true).status() is :settled
}

// The quantities that aren't settled, with inputs first. Those in `later` come after another that
// isn't, and so may change or go away once that's been dealt with.
pub data Agenda { first: List<Int>, later: List<Int> }

pub fn Progress.agenda(self) -> Agenda {
  is_unsettled = List.filled_by(@versions.size, at => not @is_settled(at))
  has_to_wait = @review.derivation.comes_after(is_unsettled)
  unsettled = @review.derivation.in_order().filter(at => is_unsettled[at])
  Agenda {
    first: unsettled.filter(at => not has_to_wait[at]),
    later: unsettled.filter(at => has_to_wait[at]),
  }
}
