// The route that says what the teams should discuss, and in what order.
import json { Json }
import server/http { Request, SignedIn }
import server/verbs { Verbs }
import ./access
import ./loading
import ./state { database }
import ./views { UnsettledView }

pub fn add_routes(edit router: http.Router<Text>) {
  router.read("GET /bridges/:bridge/agenda", show)
}

data AgendaView is Json { first: List<UnsettledView>, later: List<UnsettledView> }

fn show(caller: SignedIn<Text>, request: Request, bridge: Str) -> AgendaView {
  database.read(request, state => {
    progress = loading.progress_for(state, access.viewer_for(state, caller, bridge))
    agenda = progress.agenda()
    AgendaView {
      first: agenda.first.map(at => views.unsettled_view(progress, at)),
      later: agenda.later.map(at => views.unsettled_view(progress, at)),
    }
  })
}
