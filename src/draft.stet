// How a review is put together: first a finding for each quantity, and then the edges between them.
part of review

type Draft {
  findings: List<Finding> = [],
  numbers: Map<Quantity, Int> = Map(),
  users: List<List<Int>> = [],
}
  claim @users.size == @findings.size
  claim is_numbered(@findings, @numbers)

fn Draft.add(edit self, take finding: Finding) -> Int {
  require not @numbers.has(finding.quantity)

  at = @findings.size
  @numbers[finding.quantity] = at
  @findings.push(finding)
  @users.push([])
  at
}

fn compare_all(subjects: Map<Text, Subject>) -> Draft {
  claim are_verdicts(subjects, result.findings)
  claim every part, subject in subjects { has_all_of(result.findings, part, subject) }

  var draft = Draft {}
  for part, subject in subjects { draft.compare_part(part, subject) }

  draft
}

fn Draft.compare_part(edit self, part: Str, subject: Subject) {
  claim (old @findings).is_prefix_of(@findings)
  claim every at in (old @findings.size)..@findings.size { is_about(@findings[at], part, subject) }
  claim has_all_of(@findings, part, subject)

  sheets = subject.sheets else return
  if Team.all.any(team => subject.criteria.schedule.find_clash(team, sheets.of(team)) is not none) {
    panic("criteria and sheets that clash are refused")
  }

  listed = names_in(subject.criteria, sheets)
  inputs = if subject.criteria.schedule.is_empty() {
    [Set<Quantity>(), Set()]
  } else {
    [inputs_in(sheets.designer), inputs_in(sheets.checker)]
  }

  for name in listed {
    invariant (old @findings).is_prefix_of(@findings)
    invariant every at in (old @findings.size)..@findings.size {
      is_about(@findings[at], part, subject)
    }

    invariant every other in listed { _rest.has(other) or has_finding(@findings, part, other) }

    _ = @add(compare(part, name, subject, sheets, inputs))
  }
}

// Linking only adds to a draft: edges, marks on what's outdated, and findings for sealed inputs.
spec fn Draft.extends(self, earlier: Draft) -> Bool {
  earlier.findings.size <= @findings.size
    and (every at in earlier.findings.size..@findings.size { @findings[at].is_sealed })
    and (every quantity, at in earlier.numbers { @numbers.get(quantity) == at })
    and every at, was in earlier.findings {
      identical(@findings[at], Finding { ..was, outdated: @findings[at].outdated })
        and (every team in was.outdated { @findings[at].outdated.has(team) })
        and every user in earlier.users[at] { @users[at].has(user) }
    }
}

fn Draft.link_all(edit self, subjects: Map<Text, Subject>) {
  claim @extends(old self)
  claim every user in 0..@findings.size {
    every team: Team { is_linked(subjects, @findings, @numbers, @users, user, team) }
  }

  for user in 0..@findings.size {
    invariant @extends(old self)
    invariant every done in 0..user {
      every team: Team { is_linked(subjects, @findings, @numbers, @users, done, team) }
    }

    @link(subjects, user, :designer)
    @link(subjects, user, :checker)
  }
}

// Adds the edges that lead to one team's figure.
fn Draft.link(edit self, subjects: Map<Text, Subject>, user: Int, team: Team) {
  require 0 <= user < @findings.size
  claim @extends(old self)
  claim is_linked(subjects, @findings, @numbers, @users, user, team)

  subject = subjects.get(@findings[user].part) else return
  sheet = (subject.sheets else return).of(team)
  figure = subject.given(team, @findings[user].name) else return
  for done, quantity in figure.derived_from {
    invariant @extends(old self)
    invariant every input: Quantity {
      if lists(subjects, team, figure.derived_from[..done], input) {
        is_edge(@findings, @numbers, @users, input, user, team, sheet.submitted_at)
      }
    }

    @add_edge(renamed(subjects, team, quantity) else quantity, user, team, sheet.submitted_at)
  }
}

// An input is always among its team's figures, so one that hasn't been compared is in a sealed
// part.
fn Draft.add_edge(edit self, quantity: Str, user: Int, team: Team, submitted_at: Stamp) {
  require 0 <= user < @findings.size
  claim @extends(old self)
  claim is_edge(@findings, @numbers, @users, quantity, user, team, submitted_at)

  input = @numbers.get(quantity) else @add(sealed(quantity))
  @users[input].push(user)
  if @findings[input].revised_at[Int(team)] > submitted_at {
    @findings[user].outdated.push_unique(team)
  }
}

fn sealed(quantity: Str) -> Finding {
  (part, name) = names.split(quantity)
  Finding { quantity, part, name, is_sealed: true }
}
