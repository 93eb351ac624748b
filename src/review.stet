// Compares the two calculations of a whole bridge. It's worked out afresh whenever it's needed, and
// is given nothing of a sealed part's sheets, so it can't give them away.
part draft, review_terms

import ./criteria { Criteria, Reason }
import ./derivation { Derivation }
import ./names { Name, Quantity }
import ./record { Stamp }
import ./roles { Team }
import ./schedule { OwnNames, Schedule }
import ./sheet { Figure, Sheet }

pub data Sheets { designer: Frozen<Sheet>, checker: Frozen<Sheet>, opened_at: Stamp }

pub fn Sheets.of(self, team: Team) -> read Sheet {
  if team is :designer { @designer } else { @checker }
}

// `sheets` is none while the part is sealed.
pub data Subject { criteria: Criteria, criteria_set_at: Stamp, sheets: Sheets? }

// The team's figure for a quantity, as it's written on its sheet.
fn Subject.given(self, team: Team, name: Str) -> read Figure? {
  claim identical(result, @figure(team, name))

  sheet = (try @sheets).of(team)
  if @criteria.schedule.is_empty() { return sheet.figures.get(name) }
  sheet.figures.get(try @criteria.schedule.result_for(team, name, sheet))
}

// The quantity that one of a team's inputs counts as, if its own part's schedule renames it.
fn renamed(subjects: Map<Text, Subject>, team: Team, input: Str) -> Quantity? {
  claim (result else input).bytes == counted(subjects, team, input)

  (part, own) = input.cut('.')
  schedule = (try subjects.get(part)).criteria.schedule
  if schedule.is_empty() { return none }
  name = schedule.counts_as(team, try own)
  if name != own { names.quantity(part, name) } else { none }
}

// What the comparison found for one quantity.
pub data Finding {
  quantity: Quantity,
  part: Text,
  name: Text,
  // Nothing is known of it, but that a figure in an open part is derived from it.
  is_sealed: Bool = false,
  reason: Reason? = none,
  // If there's a reason, the teams that gave a figure which meets any limit. It's empty for a
  // scheduled quantity, until both teams have given it.
  sound: List<Team> = [],
  // The team whose working it could be, going only by the criteria and the sheets. working.stet
  // decides whether it is.
  working_candidate: Team? = none,
  // When each team last revised it, by the team's position in `Team.all`.
  revised_at: [Stamp; 2] = [0, 0],
  // When either team last revised it, or its part was opened or given new criteria.
  changed_at: Stamp = 0,
  // The teams that have revised one of its inputs, in another part, since they last submitted it.
  outdated: List<Team> = [],
}

pub type Review {
  pub readonly subjects: Map<Text, Subject>,
  // The other lists, and `derivation`, number the quantities as this does.
  pub readonly findings: List<Finding>,
  pub readonly numbers: Map<Quantity, Int>,
  pub readonly derivation: Derivation,
}
  claim @derivation.users.size == @findings.size
  claim is_numbered(@findings, @numbers)
  // Each finding is the verdict on its own figures, and no quantity of an open part is left out.
  claim are_verdicts(@subjects, @findings)
  claim every part, subject in @subjects { has_all_of(@findings, part, subject) }
  // The graph has every input that either team named.
  claim every user in 0..@findings.size {
    every team: Team {
      is_linked(@subjects, @findings, @numbers, @derivation.users, user, team)
    }
  }

pub fn Review.new(take subjects: Map<Text, Subject>) -> Review {
  claim identical(result.subjects, old subjects)

  var draft = compare_all(subjects)
  draft.link_all(subjects)

  Draft { findings, numbers, users } = take draft
  Review { subjects, findings, numbers, derivation: Derivation(users) }
}

// A quantity that's scheduled or has a limit is here even if neither team gave it, so that a team
// can't avoid a check by calling the quantity something else.
fn names_in(criteria: Criteria, sheets: Sheets) -> Set<Text> {
  claim every name: Text {
    result.has(name)
      == (criteria.schedule.result_for(:designer, name, sheets.designer) is not none
        or criteria.schedule.result_for(:checker, name, sheets.checker) is not none
        or criteria.limits.has(name)
        or criteria.schedule.has(name))
  }

  var found = Set<Text>()
  add_results(edit found, criteria.schedule, :designer, sheets.designer)
  add_results(edit found, criteria.schedule, :checker, sheets.checker)
  found.extend(criteria.limits.keys())
  found.extend(criteria.schedule.entries.keys())
  found
}

fn add_results(edit found: Set<Text>, schedule: Schedule, team: Team, sheet: Sheet) {
  claim every name: Text {
    found.has(name) == ((old found).has(name) or schedule.result_for(team, name, sheet) is not none)
  }

  for own, _ in sheet.figures {
    invariant every name: Text {
      if (old found).has(name) { found.has(name) }
    }

    invariant every name in found {
      (old found).has(name) or schedule.result_for(team, name, sheet) is not none
    }

    invariant every done, _ in sheet.figures {
      _rest.has(done) or found.has(schedule.counts_as(team, done))
    }

    found.add(schedule.counts_as(team, own))
  }
}

// All that a team derives its results in one part from, in its own names.
fn inputs_in(sheet: Sheet) -> Set<Quantity> {
  claim every input: Quantity { result.has(input) == uses(sheet, input) }

  var found = Set<Quantity>()
  for _, figure in sheet.figures { found.extend(figure.derived_from) }
  found
}

fn working_candidate(part: Str, name: Str, subject: Subject, inputs: [Set<Quantity>; 2]) -> Team? {
  proved require are_inputs_of(subject, inputs)
  claim every team: Team { (result == team) == subject.may_be_working(team, part, name) }

  schedule = subject.criteria.schedule
  if schedule.is_empty() or schedule.has(name) or subject.criteria.limits.has(name) { return none }
  team = match (subject.given(:designer, name), subject.given(:checker, name)) {
    (some(_), none) => Team.designer
    (none, some(_)) => Team.checker
    else => return none
  }

  // It isn't scheduled, so it's under its own name.
  if inputs[Int(team)].has(names.quantity(part, name)) { team } else { none }
}

fn compare(
  part: Str,
  name: Str,
  subject: Subject,
  sheets: Sheets,
  inputs: [Set<Quantity>; 2],
) -> Finding {
  proved require subject.sheets is some(own) and identical(own, sheets)
  proved require are_inputs_of(subject, inputs)

  // It raises a query unless the figures agree, by this part's criteria for this quantity.
  claim (result.reason is none) == subject.is_agreed(name)

  // If just one team's figure is safe, there's a query, however close the other's is.
  claim if subject.is_safe(:designer, name) != subject.is_safe(:checker, name) {
    result.reason is not none
  }

  // A query can be settled on any figure that meets its limit, and on no other. But it can't be
  // settled at all while a team owes a scheduled figure.
  claim every team: Team {
    result.sound.has(team)
      == (result.reason is not none and subject.is_safe(team, name) and not subject.is_owed(name))
  }

  claim result.name == name and if subject.compares(name) { is_about(result, part, subject) }

  measures = Team.all.map(team => subject.given(team, name)?.measure())
  bounds = subject.criteria.bounds(name)
  tolerance = subject.criteria.tolerance_percent.exact
  negligible = subject.criteria.negligible_for(name)
  reason = criteria.reason_to_query(measures[0], measures[1], bounds, tolerance, negligible)
  is_owed = subject.criteria.schedule.has(name) and measures.any(given => given is none)
  sound = Team.all.filter(
    team => reason is not none
      and not is_owed
      and measures[Int(team)] is some(given)
      and bounds.admit(given)
  )

  by_designer = subject.criteria.schedule.revised_at(:designer, name, sheets.designer)
  by_checker = subject.criteria.schedule.revised_at(:checker, name, sheets.checker)
  part_changed_at = max(subject.criteria_set_at, sheets.opened_at)
  Finding {
    quantity: names.quantity(part, name),
    part,
    name,
    reason,
    sound,
    working_candidate: working_candidate(part, name, subject, inputs),
    revised_at: [by_designer, by_checker],
    changed_at: max(part_changed_at, max(by_designer, by_checker)),
  }
}

// Whether a quantity raises a query doesn't depend on its part's other negligible differences, or
// on anything in another part. If it raises none without an entry, it raises none with one.
pub proof fn an_entry_keeps_to_its_quantity(one: Review, other: Review, part: Text, name: Text) {
  claim if one.subjects.get(part) is some(before)
      and other.subjects.get(part) is some(after)
      and after.is_same_but_for_entries(before) {
    entry = before.criteria.negligible.get(name)
    (if identical(entry, after.criteria.negligible.get(name)) {
      one.has_reason(part, name) == other.has_reason(part, name)
    }) and if entry is none and other.has_reason(part, name) { one.has_reason(part, name) }
  }
}

pub fn Review.find(self, quantity: Str) -> Int? { @numbers.get(quantity) }

// A part's quantities, with inputs first.
pub fn Review.in_part(self, part: Str) -> List<Int> {
  @derivation.in_order().filter(at => @findings[at].part == part)
}

// A quantity's own part, and those that have a figure derived from it, directly or through others.
pub fn Review.parts_resting_on(self, quantity: Str) -> Set<Text> {
  marks = @findings.map(finding => if finding.quantity == quantity { 1 } else { 0 })
  var parts = Set<Text>()
  for at, mark in @derivation.highest_upstream(marks) {
    if mark > 0 { parts.add(@findings[at].part) }
  }

  parts
}

// Sorts quantities with inputs first, in an order that only depends on their names and on what
// they're derived from. The review's own order changes with the rest of the bridge.
pub fn Review.in_fixed_order(self, quantities: [Int]) -> List<Int> {
  depths = @derivation.depths()
  quantities.sorted_by(at => (depths[at], @findings[at].quantity[..]))
}

pub fn Review.figure_text(self, at: Int, team: Team) -> Text? {
  finding = @findings[at]
  @subjects.get(finding.part)?.given(team, finding.name)?.text()
}

// Its inputs have the names that they count as.
pub fn Review.figure(self, at: Int, team: Team) -> Figure? {
  finding = @findings[at]
  figure = try @subjects.get(finding.part)?.given(team, finding.name)
  derived_from =
    figure.derived_from.map(input => renamed(@subjects, team, input) else input).sorted()
  Figure { ..figure, derived_from }
}

// What each team calls its figure, if it gave one under another name.
pub fn Review.own_names(self, at: Int) -> OwnNames {
  OwnNames { designer: @own_name(at, :designer), checker: @own_name(at, :checker) }
}

fn Review.own_name(self, at: Int, team: Team) -> Name? {
  finding = @findings[at]
  subject = try @subjects.get(finding.part)
  own = try subject.criteria.schedule.entries.get(finding.name)?.of(team)
  if own != finding.name and (try subject.sheets).of(team).figures.has(own) { own } else { none }
}

// The teams that have added, changed or withdrawn this figure since they could read the other's.
pub fn Review.revised_after_opening(self, at: Int) -> List<Team> {
  claim if not @findings[at].is_sealed
      and @subjects.get(@findings[at].part) is some(subject)
      and subject.sheets is some(sheets) {
    every team: Team {
      result.has(team) == (subject.revised_at(team, @findings[at].name) > sheets.opened_at)
    }
  }

  finding = @findings[at]
  sheets = @subjects.get(finding.part)?.sheets else return []
  Team.all.filter(team => finding.revised_at[Int(team)] > sheets.opened_at)
}

// One team's own graph, which has no cycle. It has no edges into a sealed part.
pub fn Review.derivation_by(self, team: Team) -> Derivation {
  claim result.users.size == @findings.size
  claim @has_edges_to(team, @findings.size, result.users)

  var users = List.filled(@findings.size, List<Int>())
  for user, finding in @findings {
    figure = @subjects.get(finding.part)?.given(team, finding.name) else continue
    for done, quantity in figure.derived_from {
      invariant @has_edges_to(team, user, users)
      invariant every at in 0..users.size {
        if lists(@subjects, team, figure.derived_from[..done], @findings[at].quantity) {
          users[at].has(user)
        }
      }

      input = @numbers.get(renamed(@subjects, team, quantity) else quantity)
        else panic("every input has a finding")
      users[input].push(user)
    }
  }

  Derivation(users)
}
