// The server against a slow model, which is written from the spec and NOTES.md and calls none of
// the server's code. Where the server compares stamps, the model searches for what a change
// affects.
import server/scenarios { kill, start }
import ./roles { Team }
import ./scenes { Job, new_job }

const parts = ["deck", "pier", "tower"]

// Quantity n is in part n / 2. The first of each part has a limit of 100 m.
const quantities = ["deck.a", "deck.b", "pier.a", "pier.b", "tower.a", "tower.b"]
const limit = 100

pub type Part = Int where 0 <= it < 3
pub type Quantity = Int where 0 <= it < 6

pub table Value | meters: Int {
  low           | 90
  usual         | 99
  at_limit      | 100
  over          | 101
}

pub data Given { value: Value, is_in_mm: Bool, input: Quantity? }

pub type Step =
  | revise(Team, Quantity, Given)
  | withdraw(Team, Quantity)
  | resubmit(Team, Part)
  | answer(Team, Quantity, Team)
  | both_answer(Quantity, Team, Team)
  | rule(Quantity, Team)
  | crash

data Stance { backs: Map<Team, Team> = Map(), ruling: Team? = none }

type Model {
  figures: Map<(Team, Int), Given> = Map(),
  revisions: Map<(Team, Int), Int> = Map(),  // by team and part
  outdated: Set<(Team, Int)> = Set(),
  stances: Map<Int, Stance> = Map(),
  standing: Set<Int> = Set(),
  issued: List<Int> = [0, 0, 0],
}

fn Model.is_open(self, part: Int) -> Bool { Team.all.all(team => @revisions.has((team, part))) }

// A quantity and all that it's derived from, as far as both teams can see.
fn Model.support(self, quantity: Int) -> Set<Int> {
  var found = Set.of([quantity])
  for _ in quantities {
    for (_, user), given in @figures {
      if found.has(user) and @is_open(user / 2) and given.input is some(input) { found.add(input) }
    }
  }

  found
}

fn Model.part_support(self, part: Int) -> Set<Int> {
  @support(2 * part).union(@support(2 * part + 1))
}

fn Model.meters(self, team: Team, quantity: Int) -> Int? {
  @figures.get((team, quantity))?.value.meters
}

fn Model.is_safe(self, team: Team, quantity: Int) -> Bool {
  @meters(team, quantity) is some(meters) and (quantity % 2 == 1 or meters <= limit)
}

fn Model.has_query(self, quantity: Int) -> Bool {
  if not @is_open(quantity / 2) { return false }
  match (@meters(:designer, quantity), @meters(:checker, quantity)) {
    (none, none) => quantity % 2 == 0
    (some(a), some(b)) =>
      (a - b).abs() * 50 > max(a, b) or not Team.all.all(team => @is_safe(team, quantity))
    _ => true
  }
}

fn Model.chosen(self, quantity: Int) -> Team? {
  stance = try @stances.get(quantity)
  stance.ruling
    else Team.all.first_where(one => Team.all.all(team => stance.backs.get(team) == one))
}

fn Model.is_undecided(self, quantity: Int) -> Bool {
  @chosen(quantity) is none and Team.all.any(team => @is_safe(team, quantity))
}

// A revision to a sealed part doesn't show until that part opens.
fn Model.is_seen_outdated(self, team: Team, quantity: Int) -> Bool {
  @outdated.has((team, quantity))
    and @figures.get((team, quantity))?.input is some(input)
    and @is_open(input / 2)
}

fn Model.is_settled(self, quantity: Int) -> Bool {
  @is_open(quantity / 2)
    and not Team.all.any(team => @is_seen_outdated(team, quantity))
    and (not @has_query(quantity) or (@chosen(quantity) is some(team) and @is_safe(team, quantity)))
}

fn Model.holds_together(self, team: Team) -> Bool {
  for (owner, quantity), _ in @figures {
    if owner != team { continue }
    var at = quantity
    for depth in 0..=quantities.size {
      at = (@figures.get((team, at)) else return false).input else break
      if depth == quantities.size { return false }
    }
  }

  true
}

// Sends the team's sheet as it is in `next`, and takes that on if it should be accepted.
fn Model.submit(edit self, job: Job, team: Team, part: Int, take next: Model) {
  own = [2 * part, 2 * part + 1]
  lines = own.filter_map(quantity => {
    given = try next.figures.get((team, quantity))
    value = if given.is_in_mm { "{given.value.meters}000 mm" } else { "{given.value.meters} m" }
    "{quantities[quantity].cut('.').1 else ""} {value} {given.input.map(input => quantities[input]) else ""}"
  })

  if lines.is_empty() { return }
  revision = (@revisions.get((team, part)) else 0) + 1
  is_valid = next.holds_together(team)
  expect job.send(team, parts[part], revision, lines.join(";")).status()
    == if is_valid { 201 } else { 422 }
  if not is_valid { return }

  revised =
    own.filter(quantity => @figures.get((team, quantity)) != next.figures.get((team, quantity)))
  next.revisions[(team, part)] = revision
  next.outdated.retain(((owner, quantity)) => owner != team or quantity / 2 != part)
  for (owner, user), given in @figures {
    if owner == team and user / 2 != part and given.input is some(input) and revised.has(input) {
      next.outdated.add((team, user))
    }
  }

  if next.is_open(part) {
    newly_seen = if @is_open(part) { revised } else { copy own[..] }
    affected = Set.of(
      List.filled_by(6, at => at).filter(at => newly_seen.any(one => next.support(at).has(one)))
    )
    next.stances.retain((quantity, _) => not affected.has(quantity))
    next.standing.retain(other => not revised.any(one => @part_support(other).has(one)))
  }

  self = next
}

fn Model.answer(edit self, job: Job, team: Team, quantity: Int, backs: Team) {
  if not @has_query(quantity) { return }
  is_heard = @is_undecided(quantity)
  expect job.answer(team, quantities[quantity], backs).status() == if is_heard { 201 } else { 409 }
  if is_heard {
    @stances.get_or_insert(quantity, Stance {}).backs[team] = backs
  }
}

fn Model.take_step(edit self, job: Job, step: Step) {
  var next = copy self
  match step {
    :revise(team, quantity, given) => {
      next.figures[(team, quantity)] = given
      @submit(job, team, quantity / 2, next)
    }
    :withdraw(team, quantity) => {
      _ = next.figures.swap_remove((team, quantity))
      @submit(job, team, quantity / 2, next)
    }
    :resubmit(team, part) => @submit(job, team, part, next)
    :answer(team, quantity, backs) => @answer(job, team, quantity, backs)
    :both_answer(quantity, first, second) => {
      @answer(job, :designer, quantity, first)
      @answer(job, :checker, quantity, second)
    }
    :rule(quantity, adopts) => if @has_query(quantity) {
      is_deadlocked = @is_undecided(quantity) and @stances.get(quantity)?.backs.size == 2
      expect job.rule(quantities[quantity], adopts).status()
        == if is_deadlocked { 201 } else { 409 }
      if is_deadlocked { @stances.get_or_insert(quantity, Stance {}).ruling = adopts }
    }
    :crash => {
      kill()
      start([])
    }
  }

  for part in 0..parts.size {
    is_due = @part_support(part).keys().all(quantity => @is_settled(quantity))
    if is_due and not @standing.has(part) {
      @standing.add(part)
      @issued[part] += 1
    }
  }
}

fn Model.compare(self, job: Job) {
  var unsettled = Set<Int>()
  for part, name in parts {
    reply = job.certificate(name)
    expect (reply.text_at("status") == "certified") == @standing.has(part)
    if @standing.has(part) { expect reply.int_at("number") == @issued[part] }
    if @is_open(part) {
      unsettled.extend(@part_support(part).keys().filter(at => not @is_settled(at)))
    }
  }

  waits = Set.of(unsettled.keys().filter(at => {
    @support(at).keys().any(other => unsettled.has(other) and not @support(other).has(at))
  }))

  agenda = job.agenda()
  (first, later) = agenda.cut('|')
  expect first.words().map(word => Text(word)).sorted() == names_of(unsettled.difference(waits))
  expect (later else "").words().map(word => Text(word)).sorted() == names_of(waits)
}

fn names_of(set: Set<Int>) -> List<Text> { set.keys().sorted().map(at => Text(quantities[at])) }

// Most steps would be wasted on an empty bridge, so it starts with a chain through all three parts.
fn opening(is_deck_sealed: Bool, values: [Value; 3]) -> List<Step> {
  var steps = List<Step>()
  for team in Team.all {
    first = if team is :checker and is_deck_sealed { 2 } else { 0 }
    for at in first..6 {
      quantity = Quantity.of(at) else panic("that's a quantity")
      input = if at > first { Quantity.of(at - 1) } else { none }
      value = if team is :checker and at % 2 == 1 { values[at / 2] } else { :usual }
      steps.push(:revise(team, quantity, Given { value, is_in_mm: team is :checker, input }))
    }
  }

  steps
}

pub fn play(is_deck_sealed: Bool, values: [Value; 3], steps: List<Step>) {
  job = new_job()
  for part in parts { job.define(part, `{"a":{"at_most":0.1,"unit":"km"}}`) }
  var model = Model {}
  for step in opening(is_deck_sealed, values) + steps {
    model.take_step(job, step)
    model.compare(job)
  }
}
