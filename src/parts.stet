// The routes for a bridge's parts, and the criteria that each is judged by.
import error
import json { Json }
import server/http { Request, Response, SignedIn }
import server/verbs { Verbs }
import ./access { Viewer }
import ./allowance
import ./criteria { Criteria, Limits, Negligibles, Percent }
import ./issuing
import ./loading
import ./names { Name }
import ./params { WhichRevision }
import ./record { Signature }
import ./refusals
import ./roles { Team }
import ./schedule { Schedule }
import ./state { database, Part, State }

const max_parts = 100

pub fn add_routes(edit router: http.Router<Text>) {
  router.write("PUT /bridges/:bridge/parts/:part", define)
  router.read("GET /bridges/:bridge/parts/:part", show)
}

data PartView is Json { part: Text, revision: Int, criteria: Criteria, signed: Signature }

fn view(state: State, bridge: Str, part: Str, wanted: Int?) -> PartView {
  revision = wanted else state.part_revision(bridge, part)
  found = error.found(state.parts.get((bridge, part, revision)))
  PartView { part, revision, criteria: found.criteria, signed: found.signed }
}

// Unlike the criteria that are saved, this tells a field that's left out from one that's empty.
data NewCriteria {
  tolerance_percent: Percent,
  limits: Limits? = none,
  schedule: Schedule? = none,
  negligible: Negligibles = Map(),
}

NewCriteria is Json { null_is_none = false }

// `current` is none for a new part.
fn NewCriteria.in_place_of(self, current: Criteria?) -> Criteria {
  // A part's limits and schedule change only by a request that gives them.
  claim if succeeds {
    result.limits == (@limits else current?.limits else Map())
      and result.schedule.entries == (@schedule?.entries else current?.schedule.entries else Map())
  }

  drops_limits = @limits is none and current?.limits.is_empty() == false
  drops_schedule = @schedule is none and current?.schedule.is_empty() == false
  if drops_limits and drops_schedule { fail would_drop("limits", "limits and schedule") }
  if drops_limits { fail would_drop("limits", "limits") }
  if drops_schedule { fail would_drop("schedule", "schedule") }

  Criteria {
    tolerance_percent: @tolerance_percent,
    limits: @limits else Map(),
    schedule: @schedule else Schedule(),
    negligible: @negligible,
  }
}

fn would_drop(field: Str, lost: Literal) -> error.Error {
  error.with_field(
    error.conflict(
      "the part would lose its {lost}. Send \{} to remove a field",
      code: "would_drop",
    ),
    field,
  )
}

// Adds a part, or amends its criteria.
fn define(
  caller: SignedIn<Text>,
  request: Request,
  bridge: Str,
  part: Name,
  new: NewCriteria,
  body: http.Body,
) -> Response {
  database.write(request, caller, (state, tx) => {
    chief = access.chief_for(state, tx, bridge)
    if new.schedule is some(schedule) {
      for team in Team.all { check_reachable(schedule, team) }
    }

    allowance.spend(edit state, caller.id, body)
    latest = state.latest_part(bridge, part)
    if latest is none and state.part_names(bridge).size >= max_parts {
      fail error.conflict("A bridge has at most {max_parts} parts.", code: "too_many")
    }

    if new.schedule is some(schedule) { check_own_names(state, chief, part, schedule) }
    criteria = new.in_place_of(latest?.criteria)
    if latest?.criteria != criteria {
      amended = Part { criteria, stamp: state.next_stamp(bridge), signed: chief.sign(tx.now) }
      state.add_criteria(bridge, part, amended)
      _ = issuing.update(edit state, chief, part, tx.now)
    }

    http.json_of(200, view(state, bridge, part, none))
  })
}

fn check_reachable(schedule: Schedule, team: Team) {
  name = schedule.find_unreachable(team) else return
  fail error.with_field(
    error.bad_request("no result of the {team}'s could count as it"),
    "schedule.{name}",
  )
}

// Own names wait until the part is open, or they'd tell one team how the other went about it, and a
// clash would tell the chief engineer what's on a sealed sheet.
fn check_own_names(state: State, chief: Viewer, part: Str, schedule: Schedule) {
  if not schedule.has_own_names() { return }
  sheets = loading.open_sheets(state, chief).first_where(((name, _)) => name == part)?.1
    else fail error.conflict("Own names have to wait until the part is open.", code: "not_open")
  for team in Team.all { refusals.check_no_clash(schedule, team, sheets.of(team)) }
}

fn show(
  caller: SignedIn<Text>,
  request: Request,
  bridge: Str,
  part: Name,
  which: WhichRevision,
) -> PartView {
  database.read(request, state => {
    viewer = access.viewer_for(state, caller, bridge)
    view(state, viewer.bridge, part, which.revision)
  })
}
