// The server against a slow model, which is written from the spec and NOTES.md and calls none of
// the server's code. Where the server compares stamps, the model searches for what a change
// affects.
import json
import random
import server/scenarios { kill, start }
import ./roles { Team }
import ./scenes/steps { Job, new_job }

const parts = ["deck", "pier", "tower"]

// Quantity n is in part n / 2. A team's own results have the same names and numbers.
const quantities = ["deck.a", "deck.b", "pier.a", "pier.b", "tower.a", "tower.b"]

pub type Part = Int where 0 <= it < 3
pub type Quantity = Int where 0 <= it < 6

const all_quantities: List<Quantity> = [0, 1, 2, 3, 4, 5]

pub table Value | meters: Int {
  usual         | 99
  low           | 90
  at_limit      | 100
  over          | 101
}

// A figure in kN is a mistake, since all of the limits are lengths.
pub type Unit = m | mm | kn
pub type Inputs = List<Quantity> where it.size <= 3
pub data Given { value: Value, unit: Unit, inputs: Set<Int> }

// In meters.
pub table Limit | low: Int? | high: Int? | json: Str {
  upper         | none      | 100        | `{"at_most":0.1,"unit":"km"}`
  unlimited     | none      | none       | ""
  lower         | 100       | none       | `{"at_least":10000,"unit":"cm"}`
  both          | 99        | 100        | `{"at_least":99,"at_most":100,"unit":"m"}`
}

// 99 and 100 are exactly 1% apart, and 90 and 100 are exactly 10%.
pub table Tolerance | percent: Int {
  usual             | 2
  strict            | 1
  loose             | 10
  exact             | 0
}

// A negligible difference, in meters or in kN. 90 is exactly 9 from 99, and further from the rest.
pub table Gap | size: Int? | is_force: Bool | json: Str {
  absent      | none       | false          | ""
  narrow      | 1          | false          | `{"value":1000,"unit":"mm"}`
  wide        | 9          | false          | `{"value":0.009,"unit":"km"}`
  zero        | 0          | false          | `{"value":0,"unit":"m"}`
  force       | 10         | true           | `{"value":10,"unit":"kN"}`
}

pub data Criteria { tolerance: Tolerance, limits: [Limit; 2], gaps: [Gap; 2] }

// A quantity's place in the schedule, and the teams that call it by the part's other name.
pub table Entry | renaming: [Team] {
  unscheduled   | []
  plain         | []
  by_designer   | [:designer]
  by_checker    | [:checker]
  by_both       | [:designer, :checker]
}

// The fields that an amendment doesn't send.
pub data LeftOut { limits: Bool = false, schedule: Bool = false, negligible: Bool = false }

pub type Way = agreement | ruling

// Whose figure to prefer for each quantity, and which end of the bridge to start from.
pub data Picks { preferred: [Team; 6], is_backward: Bool }

// Who answers a query and whom they back, in order, and then any ruling that's tried.
pub type Answers = List<(Team, Team)> where it.size <= 3
pub data Debate { answers: Answers, ruling: Team? }

pub type Step =
  | revise(Team, Quantity, Value, Unit, Inputs)
  | revalue(Team, Quantity, Value)
  | add_input(Team, Quantity, Quantity)
  | withdraw(Team, Quantity)
  | resubmit(Team, Part)
  | amend(Part, Criteria)
  | schedule(Part, [Entry; 2])
  | amend_some(Part, Criteria, [Entry; 2], LeftOut)
  | drop_input(Team, Quantity, Quantity)
  | make_working(Team, Quantity, Entry, Debate)
  | debate(Quantity, Debate)
  | answer(Team, Quantity, Team)
  | both_answer(Quantity, Team, Team)
  | rule(Quantity, Team)
  | settle_all(Team, Way)
  | settle_each(Picks, Way)
  | crash

data Stance { backs: Map<Team, Team> = Map(), ruling: Team? = none }

type Model {
  criteria: Map<Int, Criteria> = Map(),
  schedule: [Entry; 6] = [:unscheduled; 6],
  // These four are in the teams' own names.
  figures: Map<(Team, Int), Given> = Map(),
  revisions: Map<(Team, Int), Int> = Map(),   // by team and part
  outdated: Set<(Team, Int, Int)> = Set(),    // by team, quantity and the input that was revised
  revised_in_view: Set<(Team, Int)> = Set(),  // once the team could read the other's sheet
  stances: Map<Int, Stance> = Map(),
  contested: Set<(Team, Int)> = Set(),  // Unlike stances, this is never set aside.
  standing: Set<Int> = Set(),
  issued: List<Int> = [0, 0, 0],
  first_shown: Map<(Int, Int), Text> = Map(),  // by part and certificate
}

fn Model.is_open(self, part: Int) -> Bool { Team.all.all(team => @revisions.has((team, part))) }

// The other name in the same part.
fn sibling(quantity: Int) -> Quantity { Quantity.of(quantity ^ 1) else panic("that's a quantity") }

fn Model.counts_as(self, team: Team, own: Int) -> Int {
  if @schedule[sibling(own)].renaming.has(team) { sibling(own) } else { own }
}

// The results on a team's sheets that count as this quantity. Two would be a clash.
fn Model.results_for(self, team: Team, quantity: Int) -> List<Int> {
  [quantity, sibling(quantity)].filter(
    own => @figures.has((team, own)) and @counts_as(team, own) == quantity
  )
}

fn Model.has_clash(self) -> Bool {
  Team.all.any(team => all_quantities.any(at => @results_for(team, at).size > 1))
}

// Whether each team has some name under which to give each scheduled quantity.
fn Model.can_fill_schedule(self) -> Bool {
  all_quantities.filter(at => @schedule[at] is not :unscheduled).all(at => {
    Team.all.all(team => all_quantities.any(own => @counts_as(team, own) == at))
  })
}

fn Model.given(self, team: Team, quantity: Int) -> Given? {
  try @figures.get((team, try @results_for(team, quantity).first()))
}

fn Model.inputs(self, team: Team, given: Given) -> List<Int> {
  given.inputs.keys().map(own => @counts_as(team, own))
}

// A quantity and all that it's derived from, as far as both teams can see.
fn Model.support(self, quantity: Int) -> Set<Int> {
  var found = Set.of([quantity])
  for _ in quantities {
    for (team, user), given in @figures {
      if found.has(@counts_as(team, user)) and @is_open(user / 2) {
        found.extend(@inputs(team, given))
      }
    }
  }

  found
}

fn Model.part_support(self, part: Int) -> Set<Int> {
  @support(2 * part).union(@support(2 * part + 1))
}

fn Model.criteria_for(self, quantity: Int) -> Criteria {
  @criteria.get(quantity / 2) else panic("the opening defines each part")
}

fn Model.limit(self, quantity: Int) -> Limit { @criteria_for(quantity).limits[quantity % 2] }

fn Model.is_safe(self, team: Team, quantity: Int) -> Bool {
  given = @given(team, quantity) else return false
  (limit, meters) = (@limit(quantity), given.value.meters)
  limit is :unlimited
    or (given.unit is not :kn and (limit.low else meters) <= meters <= (limit.high else meters))
}

fn Model.is_required(self, quantity: Int) -> Bool {
  @schedule[quantity] is not :unscheduled or @limit(quantity) is not :unlimited
}

fn Model.is_working(self, quantity: Int) -> Bool {
  givers = Team.all.filter(team => @given(team, quantity) is not none)
  @is_open(quantity / 2)
    and @schedule[sibling(quantity)] is not :unscheduled
    and givers is [team]
    and not @is_required(quantity)
    and @given(team, sibling(quantity)) is some(user)
    and @inputs(team, user).has(quantity)
    and @chosen(quantity) != team.other()
    and not @contested.has((team, quantity))
}

// Why a quantity raises a query, in the API's words.
fn Model.reason(self, quantity: Int) -> Text? {
  if not @is_open(quantity / 2) or @is_working(quantity) { return none }
  match (@given(:designer, quantity), @given(:checker, quantity)) {
    (none, none) => if @is_required(quantity) { "missing" } else { none }
    (some(_), none) => "designer_only"
    (none, some(_)) => "checker_only"
    (some(a), some(b)) => {
      (x, y) = (a.value.meters, b.value.meters)
      safe_count = Team.all.count(team => @is_safe(team, quantity))
      if (a.unit is :kn) != (b.unit is :kn) { return "different_dimensions" }
      if safe_count == 1 { return "opposite_sides_of_limit" }
      criteria = @criteria_for(quantity)
      gap = criteria.gaps[quantity % 2]
      is_negligible =
        gap.size is some(size) and gap.is_force == (a.unit is :kn) and (x - y).abs() <= size
      if not is_negligible and (x - y).abs() * 100 > criteria.tolerance.percent * max(x, y) {
        return "beyond_tolerance"
      }

      if safe_count == 0 { "limit_not_met" } else { none }
    }
  }
}

fn Model.has_query(self, quantity: Int) -> Bool { @reason(quantity) is not none }

fn Model.is_earlier(self, quantity: Int, than: Int) -> Bool {
  @support(than).has(quantity) and not @support(quantity).has(than)
}

fn Model.teams_differ(self, quantity: Int) -> Bool {
  @reason(quantity) is some(reason) and reason != "missing" and reason != "limit_not_met"
}

// The earlier disagreements, and sealed figures, that a disagreement may follow from.
fn Model.causes(self, quantity: Int) -> Set<Int> {
  Set.of(@support(quantity).keys().filter(other => {
    @teams_differ(quantity)
      and @is_earlier(other, than: quantity)
      and (@teams_differ(other) or not @is_open(other / 2))
  }))
}

fn Model.chosen(self, quantity: Int) -> Team? {
  stance = try @stances.get(quantity)
  stance.ruling
    else Team.all.first_where(one => Team.all.all(team => stance.backs.get(team) == one))
}

// The team's rejected figures that it derived this one from, by its own inputs on open sheets.
fn Model.rejected_inputs(self, team: Team, quantity: Int) -> Set<Int> {
  var inputs = Set<Int>()
  for _ in quantities {
    for (owner, own), given in @figures {
      user = @counts_as(owner, own)
      if owner == team and (user == quantity or inputs.has(user)) and @is_open(user / 2) {
        inputs.extend(@inputs(team, given))
      }
    }
  }

  Set.of(inputs.keys().filter(input => @has_query(input) and @chosen(input) == team.other()))
}

fn Model.is_undermined(self, team: Team, quantity: Int) -> Bool {
  not @rejected_inputs(team, quantity).is_empty()
}

fn Model.may_settle_on(self, team: Team, quantity: Int) -> Bool {
  @is_safe(team, quantity)
    and not @is_undermined(team, quantity)
    and (@schedule[quantity] is :unscheduled or @given(team.other(), quantity) is not none)
}

fn Model.is_undecided(self, quantity: Int) -> Bool {
  @chosen(quantity) is none and Team.all.any(team => @may_settle_on(team, quantity))
}

fn Model.status(self, quantity: Int) -> Str {
  if @is_undecided(quantity) {
    return if @stances.get(quantity)?.backs.size == 2 { "deadlocked" } else { "awaiting_answers" }
  }

  is_sound = @chosen(quantity) is some(team) and @may_settle_on(team, quantity)
  if is_sound { "settled" } else { "revision_needed" }
}

// A revision to a sealed part doesn't show until that part opens.
fn Model.is_seen_outdated(self, team: Team, quantity: Int) -> Bool {
  @outdated.any(
    ((owner, user, input)) => owner == team
      and @counts_as(team, user) == quantity
      and @is_open(input / 2)
  )
}

fn Model.is_settled(self, quantity: Int) -> Bool {
  @is_open(quantity / 2)
    and not Team.all.any(team => @is_seen_outdated(team, quantity))
    and not Team.all.all(team => @is_undermined(team, quantity))
    and not (@is_working(quantity) and Team.all.any(team => @is_undermined(team, quantity)))
    and (not @has_query(quantity) or @status(quantity) == "settled")
}

// Whether the team could work out its figures one after another.
fn Model.holds_together(self, team: Team) -> Bool {
  var known = Set<Int>()
  for _ in quantities {
    for (owner, quantity), given in @figures {
      if owner == team and known.has_all(given.inputs) { known.add(quantity) }
    }
  }

  known.size == @figures.count(((owner, _), _) => owner == team)
}

fn short_name(quantity: Int) -> Str { ["a", "b"][quantity % 2] }

// Every other revision lists its inputs again, backward, which isn't a change to the figure.
fn Given.text(self, revision: Int) -> Text {
  amount = match @unit {
    :m => "{@value.meters} m"
    :mm => "{@value.meters}000 mm"
    :kn => "{@value.meters} kN"
  }

  listed = if revision % 2 == 0 {
    @inputs.keys().reversed() + @inputs.keys()
  } else {
    @inputs.keys()
  }

  "{amount} {listed.map(input => quantities[input]).join(" ")}"
}

fn Model.set_aside_stances(edit self, changed: [Int]) {
  affected = @stances.keys().filter(at => changed.any(one => @support(at).has(one)))
  @stances.retain((quantity, _) => not affected.has(quantity))
}

fn Model.reopen(edit self, changed: [Int]) {
  affected = @standing.keys().filter(part => changed.any(one => @part_support(part).has(one)))
  @standing.retain(part => not affected.has(part))
}

fn Entry.json(self, at: Int) -> Text {
  own_names = @renaming.map(team => "\"{team}\":\"{short_name(sibling(at))}\"")
  "\"{short_name(at)}\":\{{own_names.join(",")}}"
}

fn Model.entries(self, part: Int) -> [Entry; 2] { [@schedule[2 * part], @schedule[2 * part + 1]] }

fn Model.amend(
  edit self,
  job: Job,
  part: Int,
  take criteria: Criteria,
  take entries: [Entry; 2],
  left_out: LeftOut = LeftOut {},
) {
  // A part's limits and schedule change only by a request that gives them.
  would_drop = (left_out.limits and @criteria_for(2 * part).limits != [:unlimited; 2])
    or (left_out.schedule and @entries(part) != [:unscheduled; 2])
  if left_out.limits { criteria.limits = [:unlimited; 2] }
  if left_out.schedule { entries = [:unscheduled; 2] }
  if left_out.negligible { criteria.gaps = [:absent; 2] }

  var next = copy self
  for at, entry in entries { next.schedule[2 * part + at] = entry }
  is_too_early = not @is_open(part) and entries.any(entry => not entry.renaming.is_empty())
  (status, code) = if not next.can_fill_schedule() {
    (400, "bad_request")
  } else if is_too_early {
    (409, "not_open")
  } else if next.has_clash() {
    (422, "name_clash")
  } else if would_drop {
    (409, "would_drop")
  } else {
    (200, "")
  }

  scheduled = [0, 1].filter(at => entries[at] is not :unscheduled)
  schedule = scheduled.map(at => entries[at].json(at)).join(",")
  limited = [0, 1].filter(at => criteria.limits[at] is not :unlimited)
  limits = limited.map(at => "\"{short_name(at)}\":{criteria.limits[at].json}").join(",")
  with_gaps = [0, 1].filter(at => criteria.gaps[at] is not :absent)
  gaps = with_gaps.map(at => "\"{short_name(at)}\":{criteria.gaps[at].json}").join(",")
  var fields = "\"tolerance_percent\":{criteria.tolerance.percent}"
  if not left_out.limits { fields.add(",\"limits\":\{{limits}}") }
  if not left_out.schedule { fields.add(",\"schedule\":\{{schedule}}") }
  if not left_out.negligible { fields.add(",\"negligible\":\{{gaps}}") }
  reply = job.chief.put("{job.path}/parts/{parts[part]}", "\{{fields}}")
  expect reply.status() == status
  if status != 200 {
    expect reply.text_at("error") == code
    return
  }

  is_amended = @criteria.put(part, criteria) != criteria or @schedule != next.schedule
  @schedule = next.schedule
  if is_amended and @is_open(part) {
    @set_aside_stances([2 * part, 2 * part + 1])
    @reopen([2 * part, 2 * part + 1])
  }
}

// Sends the team's sheet as it is in `next`, and takes that on if it should be accepted.
fn Model.submit(edit self, job: Job, team: Team, part: Int, take next: Model) {
  own = [2 * part, 2 * part + 1]
  revision = (@revisions.get((team, part)) else 0) + 1
  var lines =
    own.filter_map(at => "{short_name(at)} {(try next.figures.get((team, at))).text(revision)}")
  if lines.is_empty() { return }
  if revision % 2 == 0 { lines.reverse() }  // That isn't a change either.
  is_valid = next.holds_together(team) and not next.has_clash()
  expect job.send(team, parts[part], revision, lines.join(";")).status()
    == if is_valid { 201 } else { 422 }
  if not is_valid { return }

  revised =
    own.filter(quantity => @figures.get((team, quantity)) != next.figures.get((team, quantity)))
  next.revisions[(team, part)] = revision
  if @is_open(part) {
    next.revised_in_view.extend(revised.map(quantity => (team, quantity)))
  }

  next.outdated.retain(((owner, user, _)) => owner != team or user / 2 != part)
  for (owner, user), given in @figures {
    if owner != team or user / 2 == part { continue }
    for input in revised {
      if given.inputs.has(input) { next.outdated.add((team, user, input)) }
    }
  }

  counted = revised.map(result => @counts_as(team, result))
  if next.is_open(part) {
    next.set_aside_stances(if @is_open(part) { counted } else { copy own[..] })
  }

  @reopen(counted)
  self = Model { ..next, standing: @standing }
}

fn Model.answer(edit self, job: Job, team: Team, quantity: Int, backs: Team) {
  if not @has_query(quantity) { return }
  is_heard = @is_undecided(quantity)
  expect job.answer(team, quantities[quantity], backs).status() == if is_heard { 201 } else { 409 }
  if is_heard {
    @stances.get_or_insert(quantity, Stance {}).backs[team] = backs
    @note_backing(quantity, backs)
  }
}

// An answer or a ruling has just been saved.
fn Model.note_backing(edit self, quantity: Int, backed: Team) {
  @contested.add((backed.other(), quantity))
  if @chosen(quantity) is some(winner) { _ = @contested.swap_remove((winner, quantity)) }
}

// Single answers seldom add up to a certificate, so this takes a query all the way if it can.
fn Model.settle(edit self, job: Job, quantity: Quantity, preferred: Team, way: Way) {
  chosen = if @is_safe(preferred, quantity) { preferred } else { preferred.other() }
  match way {
    :agreement => @take_step(job, :both_answer(quantity, chosen, chosen))
    :ruling => {
      @take_step(job, :both_answer(quantity, :designer, :checker))
      @take_step(job, :rule(quantity, chosen))
    }
  }
}

// Single steps seldom add up to working, so this has one team do without a result, and the other
// derive the part's scheduled quantity from it. Its query may be debated first.
fn Model.make_working(
  edit self,
  job: Job,
  team: Team,
  own: Quantity,
  entry: Entry,
  debate: Debate,
) {
  part = Part.of(own / 2) else panic("that's a part")
  for user in all_quantities {
    if @figures.get((team.other(), user))?.inputs.has(own) == true {
      @take_step(job, :drop_input(team.other(), user, own))
    }
  }

  @take_step(job, :withdraw(team.other(), own))
  @take_step(job, :drop_input(team, own, sibling(own)))
  @take_step(job, :drop_input(team, sibling(own), own))

  var (criteria, entries) = (@criteria_for(own), [entry; 2])
  criteria.limits[own % 2] = :unlimited
  entries[own % 2] = :unscheduled
  @take_step(job, :amend(part, criteria))
  @take_step(job, :schedule(part, entries))
  @take_step(job, :debate(own, debate))
  @take_step(job, :add_input(team, sibling(own), own))
}

fn Model.take_step(edit self, job: Job, step: Step) {
  was_working = all_quantities.filter(at => @is_working(at))
  var next = copy self
  match step {
    :revise(team, quantity, value, unit, inputs) => {
      next.figures[(team, quantity)] = Given {
        value,
        unit,
        inputs: Set.of(inputs.map(at => Int(at))),
      }

      @submit(job, team, quantity / 2, next)
    }
    :revalue(team, quantity, value) => {
      if edit next.figures.get((team, quantity)) is some(given) { given.value = value }
      @submit(job, team, quantity / 2, next)
    }
    :add_input(team, quantity, input) => {
      if edit next.figures.get((team, quantity)) is some(given) { given.inputs.add(input) }
      @submit(job, team, quantity / 2, next)
    }
    :drop_input(team, quantity, input) => {
      if edit next.figures.get((team, quantity)) is some(given) {
        given.inputs.retain(at => at != input)
      }

      @submit(job, team, quantity / 2, next)
    }
    :withdraw(team, quantity) => {
      _ = next.figures.swap_remove((team, quantity))
      @submit(job, team, quantity / 2, next)
    }
    :resubmit(team, part) => @submit(job, team, part, next)
    :amend(part, criteria) => @amend(job, part, criteria, @entries(part))
    :schedule(part, entries) => @amend(job, part, @criteria_for(2 * part), entries)
    :amend_some(part, criteria, entries, left_out) => @amend(job, part, criteria, entries, left_out)
    :make_working(team, own, entry, debate) => @make_working(job, team, own, entry, debate)
    :debate(quantity, debate) => {
      for (team, backs) in debate.answers { @answer(job, team, quantity, backs) }
      if debate.ruling is some(adopts) { @take_step(job, :rule(quantity, adopts)) }
    }
    :answer(team, quantity, backs) => @answer(job, team, quantity, backs)
    :both_answer(quantity, first, second) => {
      @answer(job, :designer, quantity, first)
      @answer(job, :checker, quantity, second)
    }
    :rule(quantity, adopts) => if @has_query(quantity) {
      is_deadlocked = @status(quantity) == "deadlocked"
      expect job.rule(quantities[quantity], adopts).status()
        == if is_deadlocked { 201 } else { 409 }
      if is_deadlocked {
        @stances.get_or_insert(quantity, Stance {}).ruling = adopts
        @note_backing(quantity, adopts)
      }
    }
    :settle_all(preferred, way) => for at in all_quantities { @settle(job, at, preferred, way) }
    :settle_each(picks, way) => {
      order = if picks.is_backward { all_quantities.reversed() } else { all_quantities }
      for at in order { @settle(job, at, picks.preferred[at], way) }
    }
    :crash => {
      kill()
      start([])
    }
  }

  @reopen(was_working.filter(at => not @is_working(at) and not @is_settled(at)).map(at => Int(at)))
  for part in 0..parts.size {
    is_due = @part_support(part).keys().all(quantity => @is_settled(quantity))
    if is_due and not @standing.has(part) {
      @standing.add(part)
      @issued[part] += 1
    }
  }
}

// The parts of the server's replies that the model compares.
data Query { reason: Text, origin: Text, status: Text }

data Item {
  quantity: Text,
  query: Query? = none,
  outdated_for: List<Team>,
  undermined_for: List<Team>,
}

data Thread is json.Json { current: Item, may_follow_from: List<Text>, rejected_inputs: List<Text> }
data Comparison is json.Json { quantities: List<Item> }
data AgendaLists is json.Json { first: List<Item>, later: List<Item> }
data Standing is json.Json { rests_on: List<Support>, unsettled: List<Item> }
data Support { quantity: Text, revised_after_opening: List<Team> }

data Naming {
  quantity: Text,
  is_working: Bool,
  own_names: Map<Text, Text>,
  positions: Map<Text, Team>? = none,
}

data Namings is json.Json { quantities: List<Naming> = [], rests_on: List<Naming> = [] }

fn number(name: Str) -> Int {
  quantities.find(name) else panic("that's one of the quantities")
}

fn Model.item(self, quantity: Int) -> Item {
  Item {
    quantity: quantities[quantity],
    query: @reason(quantity).map(reason => Query {
      reason,
      origin: if @causes(quantity).is_empty() { "original" } else { "may_follow" },
      status: @status(quantity),
    }),
    outdated_for: Team.all.filter(team => {
      @is_open(quantity / 2) and @is_seen_outdated(team, quantity)
    }),
    undermined_for: Team.all.filter(team => @is_undermined(team, quantity)),
  }
}

// A list has to have just these quantities, each once, and with inputs first.
fn Model.compare_names(self, names: [Text], expected: Set<Int>) {
  expect names.sorted() == expected.keys().sorted().map(at => Text(quantities[at]))
  for at, name in names {
    expect not names[at..].any(later => @is_earlier(number(later), than: number(name)))
  }
}

fn Model.compare_items(self, items: [Item], expected: Set<Int>) {
  @compare_names(items.map(item => item.quantity), expected)
  for item in items { expect item == @item(number(item.quantity)) }
}

fn Model.exists(self, quantity: Int) -> Bool {
  @has_query(quantity) or Team.all.any(team => @given(team, quantity) is not none)
}

fn Model.compare_namings(self, body: Str) {
  Namings { quantities: compared, rests_on } = json.decode<Namings>(body)
  for row in compared { expect row.is_working == @is_working(number(row.quantity)) }
  for row in rests_on {
    // A certificate shows a decision in place of working.
    at = number(row.quantity)
    expect row.is_working == (@is_working(at) and @chosen(at) is none)
    expect (row.positions is none) == (@chosen(at) is none)
  }

  for row in compared + rests_on {
    at = number(row.quantity)
    for team in Team.all {
      own = @results_for(team, at).first_where(own => own != at)
      expect row.own_names.get(team.name) == own.map(other => Text(short_name(other)))
    }
  }
}

// With no result for it now, a team's own are any that it withdrew.
fn Model.was_revised_in_view(self, team: Team, quantity: Int) -> Bool {
  results = @results_for(team, quantity)
  @revised_in_view.any(
    ((owner, own)) => owner == team
      and @counts_as(team, own) == quantity
      and (results.is_empty() or results.has(own))
  )
}

fn Model.compare_open_part(self, job: Job, part: Int) {
  own = [2 * part, 2 * part + 1].filter(at => @exists(at))
  reply = job.chief.get("{job.path}/parts/{parts[part]}/comparison")
  @compare_items(json.decode<Comparison>(reply.body).quantities, Set.of(own))
  @compare_namings(reply.body)
  for quantity in own {
    thread = json.decode<Thread>(job.query(quantities[quantity]).body)
    expect thread.current == @item(quantity)
    @compare_names(thread.may_follow_from, @causes(quantity))
    rejected = @rejected_inputs(:designer, quantity).union(@rejected_inputs(:checker, quantity))
    expect thread.rejected_inputs == rejected.keys().sorted().map(at => Text(quantities[at]))
  }

  certificate = job.certificate(parts[part]).body
  @compare_namings(certificate)
  standing = json.decode<Standing>(certificate)
  support = @part_support(part).keys()
  @compare_items(standing.unsettled, Set.of(support.filter(at => not @is_settled(at))))
  @compare_names(
    standing.rests_on.map(row => row.quantity),
    Set.of(support.filter(at => @standing.has(part) and @exists(at))),
  )

  for row in standing.rests_on {
    expect row.revised_after_opening
      == Team.all.filter(team => @was_revised_in_view(team, number(row.quantity)))
  }
}

fn Model.compare(edit self, job: Job) {
  var unsettled = Set<Int>()
  for part, name in parts {
    reply = job.certificate(name)
    expect (reply.text_at("status") == "certified") == @standing.has(part)
    if @standing.has(part) {
      expect reply.int_at("number") == @issued[part]

      // While a certificate stands, no request changes what it shows.
      expect reply.body == @first_shown.get_or_insert((part, @issued[part]), reply.body)
    }

    if @is_open(part) {
      @compare_open_part(job, part)
      unsettled.extend(@part_support(part).keys().filter(at => not @is_settled(at)))
    }
  }

  waits =
    Set.of(unsettled.keys().filter(at => unsettled.any(other => @is_earlier(other, than: at))))
  agenda = json.decode<AgendaLists>(job.chief.get("{job.path}/agenda").body)
  @compare_items(agenda.first, unsettled.difference(waits))
  @compare_items(agenda.later, waits)
}

// How a team's first figure for a quantity is derived. Both teams start with graphs that have no
// cycle, though the two may run in opposite directions.
pub type Shape = from_last | from_last_two | from_first | from_nothing

pub data Opening {
  criteria: [Criteria; 3],
  is_deck_sealed: Bool,
  is_checker_backward: Bool,
  shapes: [[Shape; 6]; 2],
  checker_values: [Value; 6],
}

// Most steps would be wasted on an empty bridge, so it starts with figures in all three parts.
fn Opening.steps(self) -> List<Step> {
  var steps = List<Step>()
  for team in Team.all {
    is_checker = team is :checker
    own = all_quantities.filter(at => not (is_checker and @is_deck_sealed and at < 2))
    order = if is_checker and @is_checker_backward { own.reversed() } else { own }
    for done, at in order {
      earlier = order[..done]
      inputs = match @shapes[Int(team)][at] {
        :from_last => copy earlier.last_items(1)
        :from_last_two => copy earlier.last_items(2)
        :from_first => copy earlier.first_items(1)
        :from_nothing => []
      }

      (value, unit) = if is_checker {
        (@checker_values[at], Unit.mm)
      } else {
        (Value.usual, Unit.m)
      }

      steps.push(:revise(team, at, value, unit, inputs))
    }
  }

  steps
}

pub fn play(opening: Opening, steps: List<Step>) {
  job = new_job()
  var model = Model {}
  for part, criteria in opening.criteria { model.amend(job, part, criteria, [:unscheduled; 2]) }
  for step in opening.steps() + steps {
    model.take_step(job, step)
    model.compare(job)
  }
}

// Generated lists lean toward short runs of the same few values. This is a long history in which
// every choice is as likely as any other.
pub fn play_evenly(opening: Opening, seed: u64) {
  var rng = random.new(seed)
  play(opening, List.filled_by(60, _ => random_step(edit rng)))
}

// Certificates seldom stand for long in that. Here the other parts rest on a figure in the deck
// that only one team gave. Its use there comes and goes, and the bridge is settled after each
// change.
pub fn play_while_certified(seed: u64) {
  var rng = random.new(seed)
  team = pick(edit rng, Team.all)
  var steps: List<Step> = [
    :make_working(team, 0, :plain, Debate { answers: [], ruling: none }),
    :add_input(team, 2, 0),
    :add_input(team, 4, pick(edit rng, all_quantities[..4])),
  ]

  for _ in 0..10 {
    changes: List<Step> = [:add_input(team, 1, 0), :drop_input(team, 1, 0), random_step(edit rng)]
    steps.push(pick(edit rng, changes))
    steps.push(:resubmit(pick(edit rng, Team.all), pick<Part>(edit rng, [0, 1, 2])))
    steps.push(:settle_all(team, pick(edit rng, Way.all)))
  }

  criteria = Criteria { tolerance: :usual, limits: [:unlimited; 2], gaps: [:absent; 2] }
  agreed = Opening {
    criteria: [criteria; 3],
    is_deck_sealed: false,
    is_checker_backward: false,
    shapes: [[:from_nothing; 6]; 2],
    checker_values: [:usual; 6],
  }

  play(agreed, steps)
}

fn pick<T: Copy + Owned>(edit rng: random.Rng, choices: [T]) -> T {
  choices[rng.below(choices.size)]
}

fn toss(edit rng: random.Rng) -> Bool { pick(edit rng, [false, true]) }

fn random_step(edit rng: random.Rng) -> Step {
  (team, chosen) = (pick(edit rng, Team.all), pick(edit rng, Team.all))
  (at, input) = (pick(edit rng, all_quantities), pick(edit rng, all_quantities))
  part = Part.of(at / 2) else panic("that's a part")
  value = pick(edit rng, Value.all)
  limits = [pick(edit rng, Limit.all), pick(edit rng, Limit.all)]
  gaps = [pick(edit rng, Gap.all), pick(edit rng, Gap.all)]
  entries = [pick(edit rng, Entry.all), pick(edit rng, Entry.all)]
  criteria = Criteria { tolerance: pick(edit rng, Tolerance.all), limits, gaps }
  left_out = LeftOut {
    limits: toss(edit rng),
    schedule: toss(edit rng),
    negligible: toss(edit rng),
  }

  answers = [team, team.other(), team].map(speaker => (speaker, pick(edit rng, Team.all)))
  debate = Debate {
    answers: copy answers[..1 + rng.below(3)],
    ruling: pick(edit rng, [none, some(chosen)]),
  }

  var picks = Picks { preferred: [chosen; 6], is_backward: toss(edit rng) }
  for edit preferred in picks.preferred { preferred = pick(edit rng, Team.all) }

  steps: List<Step> = [
    :revise(team, at, value, pick(edit rng, Unit.all), []),
    :revalue(team, at, value),
    :add_input(team, at, input),
    :withdraw(team, at),
    :resubmit(team, part),
    :amend(part, criteria),
    :schedule(part, entries),
    :amend_some(part, criteria, entries, left_out),
    :drop_input(team, at, sibling(at)),
    :make_working(team, at, entries[0], Debate { answers: [], ruling: none }),
    :make_working(team, at, :plain, debate),
    :debate(at, debate),
    :answer(team, at, chosen),
    :rule(at, chosen),
    :settle_all(chosen, :agreement),
    :settle_all(chosen, :ruling),
    :settle_each(picks, pick(edit rng, Way.all)),
  ]

  pick(edit rng, steps)
}
