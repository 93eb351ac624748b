// The two teams, and the roles that people have on a bridge.
import json { Json }

pub type Team = designer | checker
pub Team is Json

pub fn Team.other(self) -> Team {
  if self is :designer { :checker } else { :designer }
}

pub type Role = chief | designer | checker
pub Role is Json

// A chief engineer is on neither team.
pub fn Role.team(self) -> Team? {
  match self {
    :chief => none
    :designer => :designer
    :checker => :checker
  }
}
