// What a part's clearance means for the figures on the sheets. Nothing calls this code.
part of clearance

// The team's figure for `user`, which is in an open part, lists a result that counts as `input`.
spec fn is_own_input(
  subjects: Map<Text, Subject>,
  team: Team,
  input: Quantity,
  user: Quantity,
) -> Bool {
  any part, subject in subjects {
    any name: Text {
      user.bytes == names.joined(part, name)
        and subject.figure(team, name) is some(figure)
        and lists(subjects, team, figure.derived_from, input)
    }
  }
}

spec fn is_input_of(subjects: Map<Text, Subject>, input: Quantity, user: Quantity) -> Bool {
  any team: Team { is_own_input(subjects, team, input, user) }
}

// There's a query, and both teams or a ruling have chosen this team's figure.
spec fn is_chosen(dispute: Dispute?, team: Team) -> Bool {
  dispute?.positions is some(positions)
    and (positions.ruling == team
      or (positions.ruling is none and positions.designer == team and positions.checker == team))
}

spec fn was_rejected(progress: Progress, team: Team, quantity: Quantity) -> Bool {
  progress.review.numbers.get(quantity) is some(at)
    and any winner: Team { winner != team and is_chosen(progress.disputes[at], winner) }
}

// The team derived the first of these from the second, that from any third, and so on.
spec fn is_own_trail(subjects: Map<Text, Subject>, team: Team, trail: [Quantity]) -> Bool {
  trail.size > 1
    and every step in 1..trail.size { is_own_input(subjects, team, trail[step], trail[step - 1]) }
}

spec fn is_from_nothing_rejected(progress: Progress, team: Team, quantity: Quantity) -> Bool {
  every trail: List<Quantity> {
    if is_own_trail(progress.review.subjects, team, trail) and trail[0] == quantity {
      not was_rejected(progress, team, trail[trail.size - 1])
    }
  }
}

// The figures agree, or else this team's was chosen and meets its limit.
spec fn is_resolved(subject: Subject, name: Str, dispute: Dispute?, team: Team) -> Bool {
  subject.is_agreed(name) or (subject.is_safe(team, name) and is_chosen(dispute, team))
}

// The quantity is in an open part, is working or resolved on a figure that its team derived from
// nothing rejected, and hasn't changed since `version`.
spec fn is_firm(progress: Progress, quantity: Quantity, version: Stamp) -> Bool {
  progress.review.numbers.get(quantity) is some(at)
    and progress.review.findings.get(at) is some(finding)
    and quantity.bytes == names.joined(finding.part, finding.name)
    and progress.review.subjects.get(finding.part) is some(subject)
    and subject.compares(finding.name)
    and (any team: Team {
      (is_resolved(subject, finding.name, progress.disputes[at], team)
          or (progress.is_working[at] and subject.may_be_working(team, finding.part, finding.name)))
        and is_from_nothing_rejected(progress, team, quantity)
    })
    and finding.outdated.size == 0
    and subject.changed_at(finding.name) <= version
    and is_given_if_scheduled(subject, finding.name)
    and is_unrevised_by_any_name(subject, finding.name, version)
}

spec fn is_given_if_scheduled(subject: Subject, name: Str) -> Bool {
  schedule = subject.criteria.schedule
  not schedule.has(name) or every team: Team {
    any own, _ in subject.sheet(team).figures { schedule.counts_as(team, own) == name }
  }
}

spec fn is_unrevised_by_any_name(subject: Subject, name: Str, version: Stamp) -> Bool {
  every team: Team {
    every own, _ in subject.sheet(team).figures {
      if subject.criteria.schedule.counts_as(team, own) == name {
        (subject.sheet(team).changed_at.get(own) else 0) <= version
      }
    }
  }
}

// Take any of a cleared part's quantities, and follow the inputs on either team's sheets, through
// however many figures and parts. Wherever that ends is firm.
pub proof fn cleared_part_rests_on_firm_figures(
  clearance: Clearance,
  part: Text,
  version: Stamp,
  name: Text,
  trail: [Quantity],
) {
  spec subjects = clearance.progress.review.subjects

  require clearance.clears(part, version)
  require subjects.get(part) is some(subject) and subject.compares(name)
  require trail.size > 0, trail[0].bytes == names.joined(part, name)
  require every step in 1..trail.size { is_input_of(subjects, trail[step], trail[step - 1]) }

  claim is_firm(clearance.progress, trail[trail.size - 1], version)

  // It's also shown as settled, which goes by what's marked as undermined and not by the sheets.
  claim clearance.progress.review.numbers.get(trail[trail.size - 1]) is some(at)
    and is_beyond_dispute(clearance.progress, at)

  trail_is_cleared(clearance, trail, version)
  any_rejection_undermines(clearance.progress, :designer, trail[trail.size - 1])
  any_rejection_undermines(clearance.progress, :checker, trail[trail.size - 1])
}

// Each result on an open part's sheets is the team's figure for the quantity that it counts as, and
// that either agrees with the other team's, or raises a query, or is working.
pub proof fn no_name_hides_a_result(
  progress: Progress,
  part: Text,
  subject: Subject,
  team: Team,
  own: Text,
) {
  spec name = subject.criteria.schedule.counts_as(team, own)

  require identical(progress.review.subjects.get(part), some(subject))
  require subject.sheet(team).figures.has(own)

  claim identical(subject.figure(team, name), subject.sheet(team).figures.get(own))
  claim any at, finding in progress.review.findings {
    not finding.is_sealed
      and finding.part == part
      and finding.name == name
      and (subject.is_agreed(name) or progress.disputes[at] is not none or progress.is_working[at])
  }
}

spec fn is_cleared(clearance: Clearance, quantity: Quantity, version: Stamp) -> Bool {
  clearance.progress.review.numbers.get(quantity) is some(at)
    and 0 <= at < clearance.doubts.size
    and clearance.doubts[at] <= 0
    and clearance.progress.versions[at] <= version
}

proof fn input_is_cleared(clearance: Clearance, input: Quantity, user: Quantity, version: Stamp) {
  require is_cleared(clearance, user, version),
    is_input_of(clearance.progress.review.subjects, input, user)
  claim is_cleared(clearance, input, version)

  review = clearance.progress.review
  prove every team: Team {
    if is_own_input(review.subjects, team, input, user) { is_cleared(clearance, input, version) }
  } by {
    own_input_is_linked(review, team, input, user)
  }
}

proof fn own_input_is_linked(review: Review, team: Team, input: Quantity, user: Quantity) {
  require is_own_input(review.subjects, team, input, user)
  claim review.numbers.get(input) is some(earlier)
    and review.numbers.get(user) is some(later)
    and review.derivation.users[earlier].has(later)
}

proof fn trail_is_cleared(clearance: Clearance, trail: [Quantity], version: Stamp) {
  require trail.size > 0, is_cleared(clearance, trail[0], version)
  require every step in 1..trail.size {
    is_input_of(clearance.progress.review.subjects, trail[step], trail[step - 1])
  }

  claim is_cleared(clearance, trail[trail.size - 1], version)

  if trail.size > 1 {
    trail_is_cleared(clearance, trail[..trail.size - 1], version)
    input_is_cleared(clearance, trail[trail.size - 1], trail[trail.size - 2], version)
  }
}

spec fn is_undermined(progress: Progress, team: Team, quantity: Quantity) -> Bool {
  progress.review.numbers.get(quantity) is some(at) and progress.undermined[at].has(team)
}

proof fn input_undermines(progress: Progress, team: Team, input: Quantity, user: Quantity) {
  require is_own_input(progress.review.subjects, team, input, user)
  require was_rejected(progress, team, input) or is_undermined(progress, team, input)
  claim is_undermined(progress, team, user)
}

proof fn trail_undermines(progress: Progress, team: Team, trail: [Quantity]) {
  require is_own_trail(progress.review.subjects, team, trail)
  require was_rejected(progress, team, trail[trail.size - 1])
  claim is_undermined(progress, team, trail[0])

  if trail.size > 2 { trail_undermines(progress, team, trail[1..]) }
  input_undermines(progress, team, trail[1], trail[0])
}

proof fn any_rejection_undermines(progress: Progress, team: Team, quantity: Quantity) {
  claim is_undermined(progress, team, quantity)
    or is_from_nothing_rejected(progress, team, quantity)

  prove every trail: List<Quantity> {
    if is_own_trail(progress.review.subjects, team, trail)
        and was_rejected(progress, team, trail[trail.size - 1]) {
      is_undermined(progress, team, trail[0])
    }
  } by {
    trail_undermines(progress, team, trail)
  }
}
