// Who may do what on a bridge. Handlers don't test the caller themselves.
import error
import server/http { SignedIn }
import ./record { Signature }
import ./roles { Role }
import ./state { State }

// Someone who has a place on a bridge. Only this module can make one.
pub check Viewer {
  pub readonly bridge: Text,
  pub readonly id: Text,
  pub readonly role: Role,
  name: Text,
}

// Anyone else gets 404, as if the bridge didn't exist.
pub fn viewer_for(state: State, caller: SignedIn<Text>, bridge: Str) -> Viewer {
  claim if succeeds {
    result.bridge == bridge and state.role(bridge, caller.id) == result.role
  }

  seat = error.found(state.seats.get((bridge, caller.id)))
  if not seat.is_active { fail error.not_found() }
  Viewer { bridge, id: caller.id, role: seat.role, name: seat.name }
}

pub fn Viewer.sign(self, now: Moment) -> Signature { Signature { name: @name, at: now } }

pub fn chief_for(state: State, caller: SignedIn<Text>, bridge: Str) -> Viewer {
  viewer = viewer_for(state, caller, bridge)
  if viewer.role is not :chief {
    fail error.forbidden("Only a chief engineer may do this.", code: "not_chief")
  }

  viewer
}
