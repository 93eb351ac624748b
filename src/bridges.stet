// The routes for bridges, and for the people who work on them.
import error
import json { Json }
import server/http { Created, Reply, Request, Response, SignedIn }
import server/verbs { Verbs }
import ./access
import ./allowance
import ./params { WhichPage }
import ./roles { Role }
import ./state { database, Bridge, Seat, Title }

const max_seats = 1_000

pub fn add_routes(edit router: http.Router<Text>) {
  router.write("POST /bridges", create)
  router.read("GET /bridges", list)
  router.read("GET /bridges/:bridge/people", list_people)
  router.write("PUT /bridges/:bridge/people/:name", appoint)
  router.write("DELETE /bridges/:bridge/people/:name", remove)
}

data NewBridge is Json { name: Title }
data BridgeView is Json { id: Text, name: Text, your_role: Role }

// Whoever creates a bridge is its first chief engineer.
fn create(caller: SignedIn<Text>, request: Request, new: NewBridge, body: http.Body) -> Response {
  database.write(request, caller, (state, tx) => {
    allowance.spend(edit state, caller.id, body)
    id = tx.new_id()
    member = tx.members.get(tx.user_id) else panic("accounts are never deleted")
    state.bridges.insert(id, Bridge { name: new.name })
    state.seats.insert((id, tx.user_id), Seat { name: member.name, role: :chief })
    Created(BridgeView { id, name: new.name, your_role: :chief }).respond()
  })
}

data BridgeList is Json { bridges: List<BridgeView>, next: Text? }

fn list(caller: SignedIn<Text>, request: Request, which: WhichPage) -> BridgeList {
  database.read(request, state => {
    seats = state.seats.all_with_key(it => it.member, caller.id)
    page = seats.page(which.from, which.limit, ((id, _), seat) => {
      bridge = state.bridges.get(id) else panic("bridges are never deleted")
      BridgeView { id, name: bridge.name, your_role: seat.role }
    })

    BridgeList { bridges: page.items, next: page.next }
  })
}

data Person is Json { name: Text, role: Role }
data People is Json { people: List<Person> }

fn list_people(caller: SignedIn<Text>, request: Request, bridge: Str) -> People {
  database.read(request, state => {
    viewer = access.viewer_for(state, caller, bridge)
    seats = state.seats.all().under(viewer.bridge).values().filter(seat => seat.is_active)
    People { people: seats.map(seat => Person { name: seat.name, role: seat.role }) }
  })
}

data Appointment is Json { role: Role }

fn appoint(
  caller: SignedIn<Text>,
  request: Request,
  bridge: Str,
  name: Str,
  appointment: Appointment,
  body: http.Body,
) -> Response {
  database.write(request, caller, (state, tx) => {
    _ = access.chief_for(state, tx, bridge)
    allowance.spend(edit state, caller.id, body)
    member = tx.members.by_name(name) else fail error.not_found("Nobody has that name.")
    if state.seats.get((bridge, member.id)) is some(seat) {
      if seat.role != appointment.role {
        fail error.conflict("Nobody may change roles on a bridge.", code: "other_role")
      }
    } else if state.seats.count_under(bridge) >= max_seats {
      fail error.conflict("A bridge has at most {max_seats} people.", code: "too_many")
    }

    state.seats.put((bridge, member.id), Seat { name: member.name, role: appointment.role })
    http.json_of(200, Person { name: member.name, role: appointment.role })
  })
}

fn remove(caller: SignedIn<Text>, request: Request, bridge: Str, name: Str) -> Response {
  database.write(request, caller, (state, tx) => {
    chief = access.chief_for(state, tx, bridge)

    // `by_name` wouldn't find a saved account whose name has an @, and one may have made a bridge.
    member = error.found(tx.members.any_by_name(name))

    // This way a bridge always has a chief engineer.
    if member.id == chief.id {
      fail error.conflict("You can't remove yourself.", code: "yourself")
    }

    if not state.seats.update((bridge, member.id), seat => { seat.is_active = false }) {
      fail error.not_found()
    }

    tx.withhold_stored_responses(member.id)
    http.empty(204)
  })
}
