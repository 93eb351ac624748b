// What the saved criteria, sheets and decisions have to say for a certificate to stand. These are
// terms for claims, so none of it runs.
import server/private_rows
import ./clearance { Clearance }
import ./progress { Progress }
import ./review { Sheets, Subject }
import ./roles { Team }
import ./sheet { Sheet }
import ./state { State }

// Rows are numbered from 1, so the latest one's number is their count, which the store caps.
spec fn latest(count: Int) -> Int { min(count, 1 << 50) }

pub spec fn saved_sheet(state: State, bridge: Str, part: Str, team: Team, revision: Int) -> Sheet? {
  row = try state.sheets.row((bridge, part, team.name, revision))
  (try row.read(private_rows.read_as(team.name))).sheet
}

pub spec fn latest_saved_sheet(state: State, bridge: Str, part: Str, team: Team) -> Sheet? {
  saved_sheet(
    state,
    bridge,
    part,
    team,
    latest(state.sheets.count_in(:under((bridge, part, team.name)))),
  )
}

pub spec fn are_latest(state: State, bridge: Str, part: Str, sheets: Sheets) -> Bool {
  latest_saved_sheet(state, bridge, part, :designer) is some(designer)
    and latest_saved_sheet(state, bridge, part, :checker) is some(checker)
    and identical(designer, sheets.designer)
    and identical(checker, sheets.checker)
}

// It has the part's latest criteria, and if it has sheets, they're each team's latest.
pub spec fn is_saved(state: State, bridge: Str, part: Str, subject: Subject) -> Bool {
  state.parts.row((bridge, part, 1)) is not none
    and state.parts.row((bridge, part, latest(state.parts.count_in(:under((bridge, part))))))
      is some(saved)
    and identical(subject.criteria, saved.criteria)
    and subject.criteria_set_at == saved.stamp
    and if subject.sheets is some(sheets) { are_latest(state, bridge, part, sheets) }
}

// It's about the bridge as it's saved now, and each decision in it was saved for that quantity's
// current version.
pub spec fn is_current(state: State, bridge: Str, progress: Progress) -> Bool {
  (every part, subject in progress.review.subjects { is_saved(state, bridge, part, subject) })
    and every at, finding in progress.review.findings {
      if progress.disputes[at] is some(dispute) and dispute.positions.adopted() is not none {
        state.positions.row((bridge, finding.quantity, progress.versions[at])) == dispute.positions
      }
    }
}
