// What a review has to find, for its claims. These read only the criteria and the sheets. All that
// they share with the comparison is looking up names, which has claims of its own.
part of review

// It's empty while the part is sealed.
pub spec fn Subject.sheet(self, team: Team) -> Sheet {
  sheets = @sheets else return Sheet {}
  if team is :designer { sheets.designer } else { sheets.checker }
}

// The name of the team's result that counts as this quantity.
pub spec fn Subject.own_result(self, team: Team, name: Str) -> Text? {
  @criteria.schedule.result_for(team, name, @sheet(team))
}

pub spec fn Subject.figure(self, team: Team, name: Str) -> Figure? {
  @sheet(team).figures.get(try @own_result(team, name))
}

// The team gave this figure, and it meets its own limit.
pub spec fn Subject.is_safe(self, team: Team, name: Str) -> Bool {
  @figure(team, name) is some(figure) and @criteria.allows(name, figure.magnitude())
}

// Both teams gave it, their figures meet its limit, and they're within this part's tolerance or its
// negligible difference.
pub spec fn Subject.is_agreed(self, name: Str) -> Bool {
  @figure(:designer, name) is some(a)
    and @figure(:checker, name) is some(b)
    and @criteria.passes(name, a.magnitude(), b.magnitude())
}

// The two differ in nothing but their negligible differences, and when their criteria were set.
spec fn Subject.is_same_but_for_entries(self, other: Subject) -> Bool {
  identical(@sheets, other.sheets)
    and identical(@criteria, Criteria { ..other.criteria, negligible: @criteria.negligible })
}

spec fn Review.has_reason(self, part: Str, name: Str) -> Bool {
  any finding in @findings {
    not finding.is_sealed
      and finding.part == part
      and finding.name == name
      and finding.reason is not none
  }
}

// It's scheduled, and at least one team hasn't given it.
pub spec fn Subject.is_owed(self, name: Str) -> Bool {
  @criteria.schedule.has(name)
    and (@figure(:designer, name) is none or @figure(:checker, name) is none)
}

spec fn uses(sheet: Sheet, input: Quantity) -> Bool {
  any _, figure in sheet.figures { figure.derived_from.has(input) }
}

// If the part has a schedule, these are the inputs on each team's sheet.
spec fn are_inputs_of(subject: Subject, inputs: [Set<Quantity>; 2]) -> Bool {
  subject.criteria.schedule.is_empty() or every team: Team {
    every input: Quantity {
      inputs[Int(team)].has(input) == uses(subject.sheet(team), input)
    }
  }
}

// In a part with a schedule, only this team gave it, it's neither scheduled nor limited, and the
// team derives another result in the part directly from it.
pub spec fn Subject.may_be_working(self, team: Team, part: Str, name: Str) -> Bool {
  opaque
  @criteria.schedule.entries.size > 0
    and not @criteria.schedule.has(name)
    and not @criteria.limits.has(name)
    and @own_result(team, name) is some(own)
    and @own_result(team.other(), name) is none
    and any input: Quantity {
      input.bytes == names.joined(part, own) and uses(@sheet(team), input)
    }
}

// The part is open, and has a quantity of this name.
pub spec fn Subject.compares(self, name: Str) -> Bool {
  @sheets is not none
    and (@own_result(:designer, name) is not none
      or @own_result(:checker, name) is not none
      or @criteria.limits.has(name)
      or @criteria.schedule.has(name))
}

pub spec fn Subject.revised_at(self, team: Team, name: Str) -> Stamp {
  @criteria.schedule.revised_at(team, name, @sheet(team))
}

// When either team last revised it, or the part was opened or given new criteria.
pub spec fn Subject.changed_at(self, name: Str) -> Stamp {
  revised_at = max(@revised_at(:designer, name), @revised_at(:checker, name))
  max(revised_at, max(@criteria_set_at, @sheets?.opened_at else 0))
}

// The quantity that one of a team's inputs counts as.
spec fn counted(subjects: Map<Text, Subject>, team: Team, input: Str) -> [u8] {
  opaque
  if input.cut('.') is (part, some(own)) and subjects.get(part) is some(subject) {
    names.joined(part, subject.criteria.schedule.counts_as(team, own))
  } else {
    input.bytes
  }
}

// One of these inputs, which are in the team's own names, counts as the quantity.
pub spec fn lists(
  subjects: Map<Text, Subject>,
  team: Team,
  inputs: [Quantity],
  quantity: Str,
) -> Bool {
  any input in inputs { counted(subjects, team, input) == quantity.bytes }
}

// The team lists one quantity as an input of its figure for the other, which is in an open part.
pub spec fn Review.derives(self, team: Team, input: Int, user: Int) -> Bool {
  @findings.get(input) is some(earlier)
    and @findings.get(user) is some(later)
    and @subjects.get(later.part) is some(subject)
    and subject.figure(team, later.name) is some(figure)
    and lists(@subjects, team, figure.derived_from, earlier.quantity)
}

// `users` has each of the team's edges that leads to one of the first `count` quantities.
pub spec fn Review.has_edges_to(self, team: Team, count: Int, users: [List<Int>]) -> Bool {
  every input in 0..users.size {
    every user in 0..count {
      if @derives(team, input, user) { users[input].has(user) }
    }
  }
}

spec fn is_about(finding: Finding, part: Str, subject: Subject) -> Bool {
  (name, has_query) = (finding.name, finding.reason is not none)
  can_settle = has_query and not subject.is_owed(name)
  not finding.is_sealed
    and finding.part == part
    and finding.quantity.bytes == names.joined(part, name)
    and subject.compares(name)
    and has_query != subject.is_agreed(name)
    and finding.sound.has(:designer) == (can_settle and subject.is_safe(:designer, name))
    and finding.sound.has(:checker) == (can_settle and subject.is_safe(:checker, name))
    and (finding.working_candidate == :designer) == subject.may_be_working(:designer, part, name)
    and (finding.working_candidate == :checker) == subject.may_be_working(:checker, part, name)
    and finding.revised_at[0] == subject.revised_at(:designer, name)
    and finding.revised_at[1] == subject.revised_at(:checker, name)
    and finding.changed_at == subject.changed_at(name)
}

// No two findings are for the same quantity, and `numbers` says where each is.
spec fn is_numbered(findings: [Finding], numbers: Map<Quantity, Int>) -> Bool {
  (every quantity, at in numbers {
    0 <= at < findings.size and findings[at].quantity == quantity
  }) and every at, finding in findings { numbers.get(finding.quantity) == at }
}

spec fn are_verdicts(subjects: Map<Text, Subject>, findings: [Finding]) -> Bool {
  every finding in findings {
    finding.is_sealed
      or (subjects.get(finding.part) is some(subject) and is_about(finding, finding.part, subject))
  }
}

spec fn has_finding(findings: [Finding], part: Str, name: Str) -> Bool {
  any finding in findings {
    not finding.is_sealed and finding.part == part and finding.name == name
  }
}

spec fn has_all_of(findings: [Finding], part: Str, subject: Subject) -> Bool {
  (every team: Team {
    subject.criteria.schedule.keeps_apart(team, subject.sheet(team))
  })
    and every name: Text {
      if subject.compares(name) { has_finding(findings, part, name) }
    }
}

// `quantity` leads to `user`, which is outdated if the team revised that input after submitting it.
spec fn is_edge(
  findings: [Finding],
  numbers: Map<Quantity, Int>,
  users: [List<Int>],
  quantity: Str,
  user: Int,
  team: Team,
  submitted_at: Stamp,
) -> Bool {
  numbers.get(quantity) is some(input)
    and 0 <= input < users.size
    and input < findings.size
    and 0 <= user < findings.size
    and users[input].has(user)
    and (if findings[input].revised_at[Int(team)] > submitted_at {
      findings[user].outdated.has(team)
    })
}

// There's an edge from each input of the team's figure for `user`.
spec fn is_linked(
  subjects: Map<Text, Subject>,
  findings: [Finding],
  numbers: Map<Quantity, Int>,
  users: [List<Int>],
  user: Int,
  team: Team,
) -> Bool {
  if findings.get(user) is some(finding)
      and not finding.is_sealed
      and subjects.get(finding.part) is some(subject)
      and subject.figure(team, finding.name) is some(figure) {
    every quantity: Quantity {
      if lists(subjects, team, figure.derived_from, quantity) {
        is_edge(findings, numbers, users, quantity, user, team, subject.sheet(team).submitted_at)
      }
    }
  }
}
