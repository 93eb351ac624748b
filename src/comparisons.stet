// The route that sets the two teams' results for a part side by side.
import json { Json }
import server/http { Request, SignedIn }
import server/verbs { Verbs }
import ./access
import ./loading
import ./names { Name }
import ./refusals
import ./state { database }
import ./views { QuantityView }

pub fn add_routes(edit router: http.Router<Text>) {
  router.read("GET /bridges/:bridge/parts/:part/comparison", show)
}

data Comparison is Json { part: Text, quantities: List<QuantityView> }

fn show(caller: SignedIn<Text>, request: Request, bridge: Str, part: Name) -> Comparison {
  database.read(request, state => {
    viewer = access.viewer_for(state, caller, bridge)
    refusals.check_part_exists(state, bridge, part)
    if not state.is_open(bridge, part) { fail access.sealed() }

    progress = loading.progress_for(state, viewer)
    Comparison {
      part,
      quantities: progress.review.in_part(part).map(at => views.quantity_view(progress, at)),
    }
  })
}
