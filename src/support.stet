// What a part's clearance means for the figures on the sheets. Nothing calls this code.
part of clearance

// One of the teams lists `input` for its figure `user`, which is in an open part.
spec fn is_input_of(subjects: Map<Text, Subject>, input: Quantity, user: Quantity) -> Bool {
  any part, subject in subjects {
    any name: Text {
      user.bytes == names.joined(part, name) and any team: Team {
        subject.figure(team, name) is some(figure) and figure.derived_from.has(input)
      }
    }
  }
}

// The figures agree, or else both teams or a ruling have chosen one that meets its limit.
spec fn is_resolved(subject: Subject, name: Str, dispute: Dispute?) -> Bool {
  subject.is_agreed(name)
    or (dispute?.positions is some(positions) and any team: Team {
      subject.is_safe(team, name)
        and (positions.ruling == team
          or (positions.ruling is none
            and positions.designer == team
            and positions.checker == team))
    })
}

// The quantity is in an open part, is resolved, and hasn't changed since `version`.
spec fn is_firm(progress: Progress, quantity: Quantity, version: Stamp) -> Bool {
  progress.review.numbers.get(quantity) is some(at)
    and progress.review.findings.get(at) is some(finding)
    and quantity.bytes == names.joined(finding.part, finding.name)
    and progress.review.subjects.get(finding.part) is some(subject)
    and subject.compares(finding.name)
    and is_resolved(subject, finding.name, progress.disputes[at])
    and finding.outdated.size == 0
    and subject.changed_at(finding.name) <= version
}

// Take any of a cleared part's quantities, and follow the inputs on either team's sheets, through
// however many figures and parts. Wherever that ends is firm.
pub proof fn cleared_part_rests_on_firm_figures(
  clearance: Clearance,
  part: Text,
  version: Stamp,
  name: Text,
  trail: [Quantity],
) {
  spec subjects = clearance.progress.review.subjects

  require clearance.clears(part, version)
  require subjects.get(part) is some(subject) and subject.compares(name)
  require trail.size > 0, trail[0].bytes == names.joined(part, name)
  require every step in 1..trail.size { is_input_of(subjects, trail[step], trail[step - 1]) }

  claim is_firm(clearance.progress, trail[trail.size - 1], version)

  trail_is_cleared(clearance, trail, version)
}

spec fn is_cleared(clearance: Clearance, quantity: Quantity, version: Stamp) -> Bool {
  clearance.progress.review.numbers.get(quantity) is some(at)
    and 0 <= at < clearance.doubts.size
    and clearance.doubts[at] <= 0
    and clearance.progress.versions[at] <= version
}

proof fn input_is_cleared(clearance: Clearance, input: Quantity, user: Quantity, version: Stamp) {
  require is_cleared(clearance, user, version),
    is_input_of(clearance.progress.review.subjects, input, user)
  claim is_cleared(clearance, input, version)
}

proof fn trail_is_cleared(clearance: Clearance, trail: [Quantity], version: Stamp) {
  require trail.size > 0, is_cleared(clearance, trail[0], version)
  require every step in 1..trail.size {
    is_input_of(clearance.progress.review.subjects, trail[step], trail[step - 1])
  }

  claim is_cleared(clearance, trail[trail.size - 1], version)

  if trail.size > 1 {
    trail_is_cleared(clearance, trail[..trail.size - 1], version)
    input_is_cleared(clearance, trail[trail.size - 1], trail[trail.size - 2], version)
  }
}
