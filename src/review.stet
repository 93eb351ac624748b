// Compares the two calculations of a whole bridge. It's worked out afresh whenever it's needed, and
// is given nothing of a sealed part's sheets, so it can't give them away.
import json { Json }
import ./criteria { Criteria, Reason }
import ./derivation { Derivation }
import ./names { Quantity }
import ./record { Stamp }
import ./roles { Team }
import ./sheet { Figure, Sheet }

pub data Sheets { designer: Frozen<Sheet>, checker: Frozen<Sheet>, opened_at: Stamp }

pub fn Sheets.of(self, team: Team) -> read Sheet {
  if team is :designer { @designer } else { @checker }
}

// `sheets` is none while the part is sealed.
pub data Subject { criteria: Criteria, criteria_set_at: Stamp, sheets: Sheets? }

// These say what a comparison should find, from just the criteria and the sheets.
pub spec fn Subject.figure(self, team: Team, name: Str) -> Figure? {
  sheets = try @sheets
  if team is :designer {
    sheets.designer.figures.get(name)
  } else {
    sheets.checker.figures.get(name)
  }
}

// The team gave this figure, and it meets its own limit.
pub spec fn Subject.is_safe(self, team: Team, name: Str) -> Bool {
  @figure(team, name) is some(figure) and @criteria.allows(name, figure.magnitude())
}

// Both teams gave it, and their figures meet its limit and are within this part's tolerance.
pub spec fn Subject.is_agreed(self, name: Str) -> Bool {
  @figure(:designer, name) is some(a)
    and @figure(:checker, name) is some(b)
    and @criteria.passes(name, a.magnitude(), b.magnitude())
}

// What the comparison found for one quantity.
pub data Finding {
  quantity: Quantity,
  part: Text,
  // Nothing is known of it, but that a figure in an open part is derived from it.
  is_sealed: Bool = false,
  reason: Reason? = none,
  // If there's a reason, the teams that gave a figure which meets any limit.
  sound: List<Team> = [],
  // When each team last revised it, by the team's position in `Team.all`.
  revised_at: [Stamp; 2] = [0, 0],
  // When either team last revised it, or its part was opened or given new criteria.
  changed_at: Stamp = 0,
  // The teams that have revised one of its inputs, in another part, since they last submitted it.
  outdated: List<Team> = [],
}

// Whether it could explain a disagreement in something that's derived from it.
fn Finding.may_diverge(self) -> Bool { @is_sealed or @reason?.is_divergence() == true }

pub type Origin = original | may_follow
pub Origin is Json

pub type Review {
  pub readonly subjects: Map<Text, Subject>,
  // The other lists, and `derivation`, number the quantities as this does.
  pub readonly findings: List<Finding>,
  numbers: Map<Quantity, Int>,
  pub readonly derivation: Derivation,
  follows_divergence: List<Bool>,
}

pub fn Review.new(take subjects: Map<Text, Subject>) -> Review {
  var draft = Draft {}
  for part, subject in subjects {
    sheets = subject.sheets else continue
    for name in names_in(subject.criteria, sheets) {
      _ = draft.add(compare(part, name, subject, sheets))
    }
  }

  for part, subject in subjects {
    sheets = subject.sheets else continue
    for team in Team.all { draft.link(part, team, sheets.of(team)) }
  }

  Draft { findings, numbers, users } = take draft
  derivation = Derivation(users)
  follows_divergence = derivation.comes_after(findings.map(finding => finding.may_diverge()))
  Review { subjects, findings, numbers, derivation, follows_divergence }
}

// A quantity with a limit is here even if neither team gave it, so that a team can't avoid a limit
// by calling the quantity something else.
fn names_in(criteria: Criteria, sheets: Sheets) -> Set<Text> {
  var found = Set<Text>()
  for team in Team.all { found.extend(sheets.of(team).figures.keys()) }
  for name, _ in criteria.limits { found.add(name) }
  found
}

fn compare(part: Str, name: Str, subject: Subject, sheets: Sheets) -> Finding {
  proved require subject.sheets is some(own) and identical(own, sheets)

  // It raises a query unless the figures agree, by this quantity's limit and this part's tolerance.
  claim (result.reason is none) == subject.is_agreed(name)

  // If just one team's figure is safe, there's a query, however close the other's is.
  claim if subject.is_safe(:designer, name) != subject.is_safe(:checker, name) {
    result.reason is not none
  }

  // A query can be settled on any figure that meets its limit, and on no other.
  claim every team: Team {
    result.sound.has(team) == (result.reason is not none and subject.is_safe(team, name))
  }

  measures = Team.all.map(team => sheets.of(team).figures.get(name)?.measure())
  bounds = subject.criteria.bounds(name)
  tolerance = subject.criteria.tolerance_percent.exact
  reason = criteria.reason_to_query(measures[0], measures[1], bounds, tolerance)
  sound = Team.all.filter(
    team => reason is not none and measures[Int(team)] is some(given) and bounds.admit(given)
  )

  by_designer = sheets.designer.changed_at.get(name) else 0
  by_checker = sheets.checker.changed_at.get(name) else 0
  part_changed_at = max(subject.criteria_set_at, sheets.opened_at)
  Finding {
    quantity: names.quantity(part, name),
    part,
    reason,
    sound,
    revised_at: [by_designer, by_checker],
    changed_at: max(part_changed_at, max(by_designer, by_checker)),
  }
}

type Draft {
  findings: List<Finding> = [],
  numbers: Map<Quantity, Int> = Map(),
  users: List<List<Int>> = [],
}

fn Draft.add(edit self, take finding: Finding) -> Int {
  at = @findings.size
  @numbers[finding.quantity] = at
  @findings.push(finding)
  @users.push([])
  at
}

// Adds one sheet's edges. An input is always among its team's figures, so one that hasn't been
// compared is in a sealed part.
fn Draft.link(edit self, part: Str, team: Team, sheet: Sheet) {
  for name, figure in sheet.figures {
    user = @numbers.get(names.quantity(part, name)) else panic("every figure was compared")
    for quantity in figure.derived_from {
      input = @numbers.get(quantity)
        else @add(Finding { quantity, part: names.split(quantity).0, is_sealed: true })
      @users[input].push(user)
      if @findings[input].revised_at[Int(team)] > sheet.submitted_at {
        @findings[user].outdated.push_unique(team)
      }
    }
  }
}

pub fn Review.find(self, quantity: Str) -> Int? { @numbers.get(quantity) }

// A part's quantities, with inputs first.
pub fn Review.in_part(self, part: Str) -> List<Int> {
  @derivation.in_order().filter(at => @findings[at].part == part)
}

pub fn Review.figure(self, at: Int, team: Team) -> Figure? {
  (part, name) = names.split(@findings[at].quantity)
  sheets = try @subjects.get(part)?.sheets
  try sheets.of(team).figures.get(name)
}

// Results that agree, and only fail a limit, have no disagreement to inherit.
pub fn Review.origin(self, at: Int) -> Origin {
  if @findings[at].may_diverge() and @follows_divergence[at] { :may_follow } else { :original }
}

// The earlier quantities that could explain a disagreement in this one, earliest first.
pub fn Review.possible_causes(self, at: Int) -> List<Quantity> {
  if @origin(at) is :original { return [] }
  earlier = @derivation.before(at).filter(other => @findings[other].may_diverge())
  earlier.map(other => @findings[other].quantity)
}
