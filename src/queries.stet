// The routes by which teams answer a query, and a chief engineer rules on it.
import error
import json { Json }
import server/http { Created, Reply, Request, Response, SignedIn }
import server/verbs { Verbs }
import ./access { Viewer }
import ./allowance
import ./dispute { Dispute, Positions, Refusal, Status }
import ./issuing
import ./loading
import ./names { Quantity, Reference }
import ./params { WhichPage }
import ./record { Stamp }
import ./roles { Team }
import ./state { database, Remark, State, Words }
import ./views { QuantityView }

pub fn add_routes(edit router: http.Router<Text>) {
  router.read("GET /bridges/:bridge/queries/:quantity", show)
  router.write("POST /bridges/:bridge/queries/:quantity/answers", answer)
  router.write("POST /bridges/:bridge/queries/:quantity/ruling", rule)
}

data Thread is Json {
  current: QuantityView?,  // It's none if the quantity has been withdrawn.
  may_follow_from: List<Quantity>,
  rejected_inputs: List<Quantity>,
  discussion: List<Remark>,
  next: Text?,
}

fn show(
  caller: SignedIn<Text>,
  request: Request,
  bridge: Str,
  quantity: Reference,
  which: WhichPage,
) -> Thread {
  database.read(request, state => {
    progress = loading.progress_for(state, access.viewer_for(state, caller, bridge))
    found = progress.review.find(quantity)
    if found is none and state.remarks.count_under((bridge, quantity)) == 0 {
      fail error.not_found()
    }

    remarks = state.remarks.all().under((bridge, quantity))
    page = remarks.page(which.from, which.limit, (_, remark) => remark)
    Thread {
      current: found.map(at => views.quantity_view(progress, at)),
      may_follow_from: found.map(at => progress.possible_causes(at)) else [],
      rejected_inputs: found.map(at => progress.rejected_inputs(at)) else [],
      discussion: page.items,
      next: page.next,
    }
  })
}

// An answer that backs nobody is a comment, and leaves its team's position as it was.
data NewAnswer is Json { version: Stamp, backs: Team? = none, text: Words }

fn answer(
  caller: SignedIn<Text>,
  request: Request,
  bridge: Str,
  quantity: Reference,
  new: NewAnswer,
  body: http.Body,
) -> Response {
  database.write(request, caller, (state, tx) => {
    viewer = access.writer_for(state, tx, bridge)
    allowance.spend(edit state, caller.id, body)
    team = viewer.own_team()
    remark = Remark {
      version: new.version,
      role: viewer.role,
      backs: new.backs,
      text: new.text,
      signed: viewer.sign(tx.now),
    }

    add_remark(edit state, viewer, quantity, remark, dispute => {
      dispute.answered(team, new.backs else return dispute.positions)
    })
  })
}

data NewRuling is Json { version: Stamp, adopts: Team, text: Words }

fn rule(
  caller: SignedIn<Text>,
  request: Request,
  bridge: Str,
  quantity: Reference,
  new: NewRuling,
  body: http.Body,
) -> Response {
  database.write(request, caller, (state, tx) => {
    chief = access.chief_for(state, tx, bridge)
    allowance.spend(edit state, caller.id, body)
    remark = Remark {
      version: new.version,
      role: chief.role,
      backs: new.adopts,
      text: new.text,
      signed: chief.sign(tx.now),
    }

    add_remark(edit state, chief, quantity, remark, dispute => dispute.ruled(new.adopts))
  })
}

data Outcome is Json {
  quantity: Text,
  version: Stamp,
  status: Status,
  certificates: issuing.Changes,
}

// Saves a remark, and the positions that `decide` says it leads to. It has to be about the query's
// current version, so that nobody approves figures that they haven't seen.
fn add_remark(
  edit state: State,
  viewer: Viewer,
  quantity: Str,
  remark: Remark,
  decide: fn(Dispute) -> Positions fails Refusal,
) -> Response {
  claim after State.set_positions(_, _, _, _, saved) returned _ {
    saved.adopted() is none or issuing.update called
  }

  progress = loading.progress_for(state, viewer)
  at = error.found(progress.review.find(quantity))
  dispute = progress.disputes[at] else fail error.not_found("That quantity raises no query.")
  if remark.version != progress.versions[at] {
    fail error.conflict(
      "This query is now at version {progress.versions[at]}.",
      code: "wrong_version",
    )
  }

  positions = decide(dispute) catch refusal { fail explain(refusal) }
  if positions != dispute.positions {
    state.set_positions(viewer.bridge, quantity, remark.version, positions)
  }

  number = state.remarks.count_under((viewer.bridge, quantity)) + 1
  state.remarks.insert((viewer.bridge, quantity, number), remark)

  status = Dispute { ..dispute, positions }.status()
  changes = if positions.adopted() is not none and positions != dispute.positions {
    decided = progress.review.findings[at]
    issuing.update_after_decision(edit state, viewer, progress.review, decided, remark.signed.at)
  } else {
    issuing.Changes {}
  }

  Created(Outcome { quantity, version: remark.version, status, certificates: changes }).respond()
}

fn explain(refusal: Refusal) -> error.Error {
  match refusal {
    :already_decided =>
      error.conflict("Only a revision can change this query now.", code: "{refusal}")
    :not_deadlocked => error.conflict("This query isn't deadlocked.", code: "{refusal}")
  }
}
