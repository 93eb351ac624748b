// The route that sets the two teams' results for a part side by side.
import error
import json { Json }
import server/http { Request, SignedIn }
import server/verbs { Verbs }
import ./access { Viewer }
import ./loading
import ./names { Name }
import ./state { database, State }
import ./views { QuantityView }

pub fn add_routes(edit router: http.Router<Text>) {
  router.read("GET /bridges/:bridge/parts/:part/comparison", show)
}

pub fn require_open(state: State, viewer: Viewer, part: Str) {
  if state.part_revision(viewer.bridge, part) == 0 { fail error.not_found() }
  if not state.is_open(viewer.bridge, part) { fail access.sealed() }
}

data Comparison is Json { part: Text, quantities: List<QuantityView> }

fn show(caller: SignedIn<Text>, request: Request, bridge: Str, part: Name) -> Comparison {
  database.read(request, state => {
    viewer = access.viewer_for(state, caller, bridge)
    require_open(state, viewer, part)
    progress = loading.progress_for(state, viewer)
    Comparison {
      part,
      quantities: progress.review.in_part(part).map(at => views.quantity_view(progress, at)),
    }
  })
}
