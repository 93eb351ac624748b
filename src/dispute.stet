// How a query is answered, ruled on and settled.
import json { Json }
import ./roles { Team }

// Whose figure each team backs, and whose a chief engineer has adopted. To back a team that gave no
// figure is to say that the quantity should be withdrawn.
pub data Positions is Json { designer: Team? = none, checker: Team? = none, ruling: Team? = none }

pub fn Positions.adopted(self) -> Team? {
  @ruling else if @designer == @checker { @designer } else { none }
}

pub type Status = awaiting_answers | deadlocked | revision_needed | settled
pub Status is Json

// `sound` is the teams whose figure it can be settled on, since that meets any limit and isn't
// undermined.
pub data Dispute { positions: Positions, sound: List<Team> }

pub fn Dispute.status(self) -> Status {
  // One team can't settle a query alone, and nobody can settle on a figure that isn't sound.
  claim (result is :settled) == @sound.any(team => match @positions.ruling {
    some(ruled) => ruled == team
    none => @positions.designer == team and @positions.checker == team
  })

  if @sound.is_empty() { return :revision_needed }
  if @positions.adopted() is some(team) {
    return if @sound.has(team) { :settled } else { :revision_needed }
  }

  if @positions.designer is none or @positions.checker is none {
    :awaiting_answers
  } else {
    :deadlocked
  }
}

pub type Refusal = already_decided | not_deadlocked

// A team may change its mind until the query is decided. After that it has to revise a figure.
pub fn Dispute.answered(self, team: Team, backs: Team) -> Positions {
  claim fails == (@status() is :settled | :revision_needed)

  // A team speaks only for itself.
  claim if succeeds {
    result.ruling is none
      and result.designer == (if team is :designer { some(backs) } else { @positions.designer })
      and result.checker == (if team is :checker { some(backs) } else { @positions.checker })
  }

  if @status() is :settled | :revision_needed { fail Refusal.already_decided }
  match team {
    :designer => Positions { ..@positions, designer: backs }
    :checker => Positions { ..@positions, checker: backs }
  }
}

pub fn Dispute.ruled(self, adopts: Team) -> Positions {
  // A ruling is made once, and only after both teams have been heard and still differ.
  claim succeeds
    == (@positions.ruling is none
      and not @sound.is_empty()
      and @positions.designer is some(a)
      and @positions.checker is some(b)
      and a != b)
  claim if succeeds { result == Positions { ..@positions, ruling: adopts } }

  if @status() is not :deadlocked { fail Refusal.not_deadlocked }
  Positions { ..@positions, ruling: adopts }
}
