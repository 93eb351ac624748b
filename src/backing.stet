// What the saved criteria, sheets and decisions have to say for a certificate to stand. These are
// terms for claims, so none of it runs.
import server/private_rows
import ./clearance { Clearance }
import ./progress { Progress }
import ./record { Stamp }
import ./review { Sheets, Subject }
import ./roles { Team }
import ./sheet { Sheet }
import ./state { Books, Remarks, State }

// Rows are numbered from 1, so the latest one's number is their count.
spec fn latest(count: Int) -> Int { min(count, Int.max_value()) }

pub spec fn saved_sheet(books: Books, bridge: Str, part: Str, team: Team, revision: Int) -> Sheet? {
  row = try books.sheets.row((bridge, part, team.name, revision))
  (try row.read(private_rows.read_as(team.name))).sheet
}

pub spec fn latest_saved_sheet(books: Books, bridge: Str, part: Str, team: Team) -> Sheet? {
  saved_sheet(
    books,
    bridge,
    part,
    team,
    latest(books.sheets.count_in(:under((bridge, part, team.name)))),
  )
}

// A part opens with the later of the teams' first sheets.
spec fn opened_at(books: Books, bridge: Str, part: Str) -> Stamp? {
  by_designer = try saved_sheet(books, bridge, part, :designer, 1)
  by_checker = try saved_sheet(books, bridge, part, :checker, 1)
  max(by_designer.submitted_at, by_checker.submitted_at)
}

pub spec fn are_latest(books: Books, bridge: Str, part: Str, sheets: Sheets) -> Bool {
  latest_saved_sheet(books, bridge, part, :designer) is some(designer)
    and latest_saved_sheet(books, bridge, part, :checker) is some(checker)
    and identical(designer, sheets.designer)
    and identical(checker, sheets.checker)
    and opened_at(books, bridge, part) == sheets.opened_at
}

// It has the part's latest criteria, and if it has sheets, they're each team's latest.
pub spec fn is_saved(books: Books, bridge: Str, part: Str, subject: Subject) -> Bool {
  books.parts.row((bridge, part, 1)) is not none
    and books.parts.row((bridge, part, latest(books.parts.count_in(:under((bridge, part))))))
      is some(saved)
    and identical(subject.criteria, saved.criteria)
    and subject.criteria_set_at == saved.stamp
    and if subject.sheets is some(sheets) { are_latest(books, bridge, part, sheets) }
}

// It's about the bridge as it's saved now, and each decision in it was saved for that quantity's
// current version.
pub spec fn is_current(books: Books, bridge: Str, progress: Progress) -> Bool {
  (every part, subject in progress.review.subjects { is_saved(books, bridge, part, subject) })
    and every at, finding in progress.review.findings {
      if progress.disputes[at] is some(dispute) and dispute.positions.adopted() is not none {
        books.positions.row((bridge, finding.quantity, progress.versions[at])) == dispute.positions
      }
    }
}

// The version of the part's certificate, if it has one that stands.
pub spec fn certified_version(books: Books, bridge: Str, part: Str) -> Stamp? {
  number = latest(books.certificates.count_in(:under((bridge, part))))
  certificate = try books.certificates.row((bridge, part, number))
  if certificate.reopened is none { certificate.version } else { none }
}

// If the part has a certificate, then what's saved now clears it at that version. support.stet
// proves what follows for the figures.
pub spec fn is_backed(books: Books, bridge: Str, part: Str) -> Bool {
  opaque
  if certified_version(books, bridge, part) is some(version) {
    any clearance: Clearance {
      is_current(books, bridge, clearance.progress) and clearance.clears(part, version)
    }
  }
}

pub spec fn backs_every_certificate(books: Books) -> Bool {
  every bridge: Text {
    every part: Text { is_backed(books, bridge, part) }
  }
}

// Between saving something and `issuing.update`, one bridge's parts may be out of date.
pub spec fn backs_other_bridges(books: Books, changed: Str) -> Bool {
  every bridge: Text {
    every part: Text {
      is_backed(books, bridge, part)
        or (bridge == changed and books.parts.row((bridge, part, 1)) is not none)
    }
  }
}

// An answer or a ruling on the quantity backed the other team, and none of the queries that have
// been discussed since then was decided for this one.
pub spec fn is_contested(
  books: Books,
  remarks: Remarks,
  bridge: Str,
  quantity: Str,
  team: Team,
) -> Bool {
  opaque
  count = latest(remarks.count_in(:under((bridge, quantity))))
  any number in 1..=count {
    remarks.row((bridge, quantity, number))?.backs == team.other()
      and every later in number..=count {
        if remarks.row((bridge, quantity, later)) is some(remark) and remark.backs == team {
          books.positions.row((bridge, quantity, remark.version))?.adopted() != team
        }
      }
  }
}

pub spec fn has_no_contested_working(
  books: Books,
  remarks: Remarks,
  bridge: Str,
  progress: Progress,
) -> Bool {
  every at, finding in progress.review.findings {
    if progress.is_working[at] and finding.working_candidate is some(team) {
      not is_contested(books, remarks, bridge, finding.quantity, team)
    }
  }
}

// What's saved clears the part of each new certificate, with no contested figure as working.
pub spec fn issues_on_nothing_contested(before: Books, after: Books, remarks: Remarks) -> Bool {
  every key: (Text, Text, Int) {
    if before.certificates.row(key) is none and after.certificates.row(key) is some(issued) {
      any clearance: Clearance {
        is_current(after, key.0, clearance.progress)
          and has_no_contested_working(after, remarks, key.0, clearance.progress)
          and clearance.clears(key.1, issued.version)
      }
    }
  }
}

pub proof fn new_state_backs_every_certificate() { claim backs_every_certificate(State {}.books()) }

// The bridge has the same criteria and sheets, and has lost no decision.
pub spec fn is_undisturbed(before: Books, after: Books, bridge: Str) -> Bool {
  (every part: Text {
    every subject: Subject {
      if is_saved(before, bridge, part, subject) { is_saved(after, bridge, part, subject) }
    }
  })
    and every quantity: Text {
      every version: Stamp {
        if before.positions.row((bridge, quantity, version)) is some(positions)
            and positions.adopted() is not none {
          after.positions.row((bridge, quantity, version)) == positions
        }
      }
    }
}

proof fn stays_backed(before: Books, after: Books, bridge: Text, part: Text) {
  require is_backed(before, bridge, part), is_undisturbed(before, after, bridge)
  require certified_version(after, bridge, part) == certified_version(before, bridge, part)
  claim is_backed(after, bridge, part)
}

pub proof fn undisturbed_stay_backed(before: Books, after: Books) {
  claim every bridge: Text {
    every part: Text {
      if is_backed(before, bridge, part)
          and is_undisturbed(before, after, bridge)
          and certified_version(after, bridge, part) == certified_version(before, bridge, part) {
        is_backed(after, bridge, part)
      }
    }
  } by {
    stays_backed(before, after, bridge, part)
  }
}

pub proof fn others_stay_backed(before: Books, after: Books, changed: Str) {
  require identical(after.certificates, before.certificates)
  require every bridge: Text { bridge == changed or is_undisturbed(before, after, bridge) }
  require every part: Text {
    if before.parts.row((changed, part, 1)) is not none {
      after.parts.row((changed, part, 1)) is not none
    }
  }

  claim if backs_every_certificate(before) { backs_other_bridges(after, changed) }

  undisturbed_stay_backed(before, after)
}

// Any new sheet follows its team's latest, and marks what it changes with the bridge's next stamp.
pub spec fn marks_revisions(before: State, after: State) -> Bool {
  every bridge: Text {
    every part: Text {
      every team: Team {
        every revision: Int {
          if before.sheets.row((bridge, part, team.name, revision)) is none
              and saved_sheet(after.books(), bridge, part, team, revision) is some(sheet) {
            revision == before.sheets.count_in(:under((bridge, part, team.name))) + 1
              and is_next_sheet(before.books(), bridge, part, team, sheet)
          }
        }
      }
    }
  }
}

pub spec fn is_next_sheet(books: Books, bridge: Str, part: Str, team: Team, sheet: Sheet) -> Bool {
  stamp = books.parts.count_in(:under(bridge)) + books.sheets.count_in(:under(bridge)) + 1
  sheet.is_revision_of(latest_saved_sheet(books, bridge, part, team) else Sheet {}, stamp)
}
