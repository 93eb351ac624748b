// The routes by which a team submits and revises its results for a part.
import error
import json { Json }
import server/http { Created, Reply, Request, Response, SignedIn }
import server/verbs { Verbs }
import ./access { Viewer }
import ./allowance
import ./backing
import ./exact { Amount }
import ./issuing
import ./names { Name, Reference }
import ./params { WhichRevision }
import ./record { Signature }
import ./refusals
import ./roles { Team }
import ./sheet { Figure, Flaw, Sheet }
import ./state { database, State, Submission }
import ./units { Unit }

// Every change reviews the whole bridge, and these keep that quick.
const max_results = 200
const max_inputs = 1_000  // for all of a sheet's results together
const max_names = 1_000   // that a sheet has had, in all of its revisions

pub fn add_routes(edit router: http.Router<Text>) {
  router.write("POST /bridges/:bridge/parts/:part/sheets", submit)
  router.read("GET /bridges/:bridge/parts/:part/sheets/:team", show)
}

pub data NewFigure { value: Amount, unit: Unit, derived_from: List<Reference> = [] }

pub type NewFigures = Map<Name, NewFigure>
  where 1 <= it.size <= max_results, "must have 1 to 200 entries",
    it.values().sum(figure => figure.derived_from.size) <= max_inputs,
    "can have at most 1,000 inputs in all"

// `revision` has to be the team's next, so that nobody overwrites a colleague's work unawares.
pub data NewSheet is Json { revision: Int, results: NewFigures }

fn NewSheet.figures(self, part: Str) -> Map<Text, Figure> {
  var figures = Map<Text, Figure>()
  for name, new in @results {
    var derived_from = new.derived_from.map(input => names.resolve(input, part)).sorted()
    derived_from.dedup()
    figures[name] = Figure { value: new.value, unit: new.unit, derived_from }
  }

  figures
}

data Receipt is Json {
  part: Text,
  team: Team,
  revision: Int,
  is_open: Bool,
  certificates: issuing.Changes,
}

fn submit(
  caller: SignedIn<Text>,
  request: Request,
  bridge: Str,
  part: Name,
  new: NewSheet,
  body: http.Body,
) -> Response {
  database.write(request, caller, (state, tx) => {
    viewer = access.writer_for(state, tx, bridge)
    allowance.spend(edit state, caller.id, body)
    team = viewer.own_team()
    refusals.check_part_exists(state, bridge, part)
    revision = state.sheet_revision(bridge, part, team) + 1
    if new.revision != revision {
      fail error.conflict("Your team's next revision is {revision}.", code: "wrong_revision")
    }

    sheet = revised_sheet(state, viewer, part, new)
    submission = Submission {
      sheet,
      is_blind: not state.is_open(bridge, part),
      signed: viewer.sign(tx.now),
    }

    state.add_sheet(bridge, part, team, submission)
    changes = issuing.update(edit state, viewer, part, tx.now)
    is_open = state.is_open(bridge, part)
    Created(Receipt { part, team, revision, is_open, certificates: changes }).respond()
  })
}

// Fails unless the sheet fits with the rest of its team's calculation.
pub fn revised_sheet(state: State, viewer: Viewer, part: Str, new: NewSheet) -> Frozen<Sheet> {
  claim if succeeds {
    viewer.role.team() is some(team)
      and backing.is_next_sheet(state.books(), viewer.bridge, part, team, result)
  }

  team = viewer.own_team()
  var calculation = by_part(
    state.part_names(viewer.bridge)
      .map(name => (name, access.latest_sheet(state, viewer, name, team)))
  )
  previous = access.latest_sheet(state, viewer, part, team) else Frozen.of(Sheet {})
  revised = Frozen.of(previous.revised(new.figures(part), state.next_stamp(viewer.bridge)))
  if revised.changed_at.size > max_names {
    fail error.conflict(
      "A sheet can use at most {max_names} names over its life.",
      code: "too_many",
    )
  }

  if state.latest_part(viewer.bridge, part) is some(latest) {
    refusals.check_no_clash(latest.criteria.schedule, team, revised)
  }

  calculation[part] = revised
  if sheet.find_flaw(calculation) is some(flaw) { fail refusal(flaw) }
  revised
}

fn by_part(sheets: [(Text, Frozen<Sheet>?)]) -> Map<Text, Frozen<Sheet>> {
  var found = Map<Text, Frozen<Sheet>>()
  for (part, sheet) in sheets { found[part] = sheet else continue }
  found
}

fn refusal(flaw: Flaw) -> error.Error {
  match flaw {
    :unknown_input(user, input) => error.with_field(
      error.new(422, "that input wouldn't be among your team's results", code: "unknown_input"),
      "{user} from {input}",
    )
    :circular(cycle) => error.with_field(
      error.new(422, "a result can't be derived from itself", code: "circular"),
      "{cycle.join(" from ")} from {cycle[0]}",
    )
  }
}

pub data SheetView is Json {
  part: Text,
  team: Team,
  revision: Int,
  is_blind: Bool,
  signed: Signature,
  results: Map<Text, Figure>,
}

fn show(
  caller: SignedIn<Text>,
  request: Request,
  bridge: Str,
  part: Name,
  team: Team,
  which: WhichRevision,
) -> SheetView {
  database.read(request, state => {
    view(state, access.viewer_for(state, caller, bridge), part, team, which.revision)
  })
}

pub fn view(state: State, viewer: Viewer, part: Str, team: Team, wanted: Int?) -> SheetView {
  refusals.check_part_exists(state, viewer.bridge, part)
  if not access.may_see(state, viewer, part, team) { fail access.sealed() }

  revision = wanted else state.sheet_revision(viewer.bridge, part, team)
  Submission { sheet, is_blind, signed } =
    error.found(access.read_submission(state, viewer, part, team, revision))
  SheetView { part, team, revision, is_blind, signed, results: sheet.figures }
}
