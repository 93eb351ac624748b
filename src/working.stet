// When a figure is working: a step in one team's calculation, which the other needn't give. The
// review finds the candidates, and the discussion decides here which of them are.
import ./dispute { Positions }
import ./review { Finding }
import ./roles { Team }

// `positions` are those on the quantity's current version.
pub fn is_working(
  finding: Finding,
  positions: Positions?,
  is_contested: fn(Str, Team) -> Bool,
) -> Bool {
  finding.working_candidate is some(team)
    and positions is some(taken)
    and taken.adopted() != team.other()
    and not is_contested(finding.quantity, team)
}

// What a standing certificate was issued on, for one quantity.
pub type Grounds = agreement | working | decision(Positions)

// This mustn't change while the certificate stands, so it can't go by `is_working`. A decided
// figure can become working without being revised, and an earlier build certified candidates that
// are contested.
pub fn grounds(finding: Finding, positions: Positions?) -> Grounds {
  if positions is some(taken) and taken.adopted() is not none { return :decision(taken) }
  if finding.working_candidate is none { :agreement } else { :working }
}
