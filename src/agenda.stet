// The route that says what the teams should discuss, and in what order.
import json { Json }
import server/http { Request, SignedIn }
import server/verbs { Verbs }
import ./access
import ./comparisons { QueryView }
import ./names { Quantity }
import ./progress { Progress }
import ./roles { Team }
import ./state { database }

pub fn add_routes(edit router: http.Router<Text>) {
  router.read("GET /bridges/:bridge/agenda", show)
}

// A quantity that isn't settled, and why.
pub data Item is Json {
  quantity: Quantity,
  query: QueryView?,
  is_sealed: Bool,
  outdated_for: List<Team>,
  undermined_for: List<Team>,
}

pub fn item(progress: Progress, at: Int) -> Item {
  finding = progress.review.findings[at]
  Item {
    quantity: finding.quantity,
    query: comparisons.query_view(progress, at),
    is_sealed: finding.is_sealed,
    outdated_for: finding.outdated,
    undermined_for: progress.undermined[at],
  }
}

data AgendaView is Json { first: List<Item>, later: List<Item> }

fn show(caller: SignedIn<Text>, request: Request, bridge: Str) -> AgendaView {
  database.read(request, state => {
    progress = comparisons.progress_for(state, access.viewer_for(state, caller, bridge))
    agenda = progress.agenda()
    AgendaView {
      first: agenda.first.map(at => item(progress, at)),
      later: agenda.later.map(at => item(progress, at)),
    }
  })
}
