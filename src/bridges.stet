// The routes for bridges.
import json { Json }
import server/http { Created, Reply, Request, Response, SignedIn }
import server/verbs { Verbs }
import ./state { database, Bridge, Title }

pub fn add_routes(edit router: http.Router<Text>) { router.write("POST /bridges", create) }

data NewBridge is Json { name: Title }
data BridgeView is Json { id: Text, name: Text }

fn create(caller: SignedIn<Text>, request: Request, new: NewBridge) -> Response {
  database.write(request, caller, (state, tx) => {
    id = tx.new_id()
    state.bridges.insert(id, Bridge { name: new.name })
    Created(BridgeView { id, name: new.name }).respond()
  })
}
