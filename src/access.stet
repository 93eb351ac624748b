// Who may do what on a bridge. Handlers don't test the caller themselves.
import error
import server/http { SignedIn }
import ./roles { Role }
import ./state { State }

// Someone who has a place on a bridge. Only this module can make one.
pub check Viewer { pub readonly bridge: Text, pub readonly id: Text, pub readonly role: Role }

// Anyone else gets 404, as if the bridge didn't exist.
pub fn viewer_for(state: State, caller: SignedIn<Text>, bridge: Str) -> Viewer {
  claim if succeeds {
    result.bridge == bridge and state.role(bridge, caller.id) == result.role
  }

  Viewer { bridge, id: caller.id, role: error.found(state.role(bridge, caller.id)) }
}

pub fn chief_for(state: State, caller: SignedIn<Text>, bridge: Str) -> Viewer {
  viewer = viewer_for(state, caller, bridge)
  if viewer.role is not :chief {
    fail error.forbidden("Only a chief engineer may do this.", code: "not_chief")
  }

  viewer
}
