// The route that shows how far each of a bridge's parts has got.
import error
import json { Json }
import server/http { Request, SignedIn }
import server/verbs { Verbs }
import ./access
import ./roles { Team }
import ./state { database, State }
import ./views { PartStatus }

pub fn add_routes(edit router: http.Router<Text>) { router.read("GET /bridges/:bridge", show) }

fn status(state: State, bridge: Str, part: Str) -> PartStatus {
  if state.standing_certificate(bridge, part) is not none { return :certified }
  if state.is_open(bridge, part) { :unsettled } else { :sealed }
}

data PartSummary { part: Text, status: PartStatus, submitted_by: List<Team> }
data Overview is Json { id: Text, name: Text, parts: List<PartSummary> }

fn show(caller: SignedIn<Text>, request: Request, bridge: Str) -> Overview {
  database.read(request, state => {
    _ = access.viewer_for(state, caller, bridge)
    parts = state.part_names(bridge).map(part => PartSummary {
      part,
      status: status(state, bridge, part),
      submitted_by: Team.all.filter(team => state.sheet_revision(bridge, part, team) > 0),
    })

    Overview { id: bridge, name: error.found(state.bridges.get(bridge)).name, parts }
  })
}
