// Who may do what on a bridge. Handlers don't test the caller themselves.
import error
import server/http { SignedIn }
import server/private_rows { Private }
import server/saved_state { Tx }
import ./backing
import ./record { Signature }
import ./roles { Role, Team }
import ./sheet { Sheet }
import ./state { State, Submission }

// Someone who has a place on a bridge. Only this module can make one.
pub check Viewer {
  pub readonly bridge: Text,
  pub readonly id: Text,
  pub readonly role: Role,
  name: Text,
}

// Anyone else gets 404, as if the bridge didn't exist.
pub fn viewer_for(state: State, caller: SignedIn<Text>, bridge: Str) -> Viewer {
  claim if succeeds {
    result.bridge == bridge and state.role(bridge, caller.id) == result.role
  }

  seated(state, caller.id, bridge)
}

// The same for a change, since the store's rules are about `tx.user_id`.
pub fn writer_for(state: State, tx: Tx, bridge: Str) -> Viewer { seated(state, tx.user_id, bridge) }

fn seated(state: State, member: Str, bridge: Str) -> Viewer {
  claim succeeds == (state.role(bridge, member) is not none)
  claim if succeeds {
    result.bridge == bridge and state.role(bridge, member) == result.role
  }

  seat = error.found(state.seats.get((bridge, member)))
  if not seat.is_active { fail error.not_found() }
  Viewer { bridge, id: member, role: seat.role, name: seat.name }
}

pub fn Viewer.sign(self, now: Moment) -> Signature { Signature { name: @name, at: now } }

pub fn chief_for(state: State, tx: Tx, bridge: Str) -> Viewer {
  viewer = writer_for(state, tx, bridge)
  if viewer.role is not :chief {
    fail error.forbidden("Only a chief engineer may do this.", code: "not_chief")
  }

  viewer
}

pub fn Viewer.own_team(self) -> Team {
  @role.team() else fail error.forbidden("Only a team may do this.", code: "not_on_team")
}

// The only way to read a team's figures. Returns none if there's no such revision, or if the viewer
// may not see it.
pub fn read_submission(
  state: State,
  viewer: Viewer,
  part: Str,
  team: Team,
  revision: Int,
) -> Submission? {
  // Nobody outside a team, not even a chief engineer, sees its figures until both have submitted.
  claim if result is not none and viewer.role.name != team.name {
    state.sheets.has((viewer.bridge, part, "designer", 1))
      and state.sheets.has((viewer.bridge, part, "checker", 1))
  }

  // What they get is the sheet that they asked for.
  claim if result is some(found) {
    state.sheets.get((viewer.bridge, part, team.name, revision)) is some(row)
      and row.read(private_rows.read_as(team.name)) is some(stored)
      and identical(stored, found)
  }

  // A team can always read its own sheets, and anyone on the bridge can read an open part's.
  claim if viewer.role.name == team.name or state.is_open(viewer.bridge, part) {
    (result is none)
      == (backing.saved_sheet(state.books(), viewer.bridge, part, team, revision) is none)
  }

  if not may_see(state, viewer, part, team) { return none }
  row = try state.sheets.get((viewer.bridge, part, team.name, revision))
  try row.read(private_rows.read_as(team.name))
}

pub fn may_see(state: State, viewer: Viewer, part: Str, team: Team) -> Bool {
  viewer.role.team() == team or state.is_open(viewer.bridge, part)
}

pub fn sealed() -> error.Error {
  error.forbidden("This part is sealed until both teams have submitted it.", code: "sealed")
}

pub fn latest_sheet(state: State, viewer: Viewer, part: Str, team: Team) -> Frozen<Sheet>? {
  revision = state.sheet_revision(viewer.bridge, part, team)
  read_submission(state, viewer, part, team, revision)?.sheet
}
