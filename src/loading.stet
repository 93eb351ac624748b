// Reads a bridge from the store, and works out how far its discussion has got.
import ./access { Viewer }
import ./backing
import ./progress { Progress }
import ./review { Review, Sheets, Subject }
import ./state { State }

// It's the same for every viewer, since it only has the sheets of parts that are open.
pub fn progress_for(state: State, viewer: Viewer) -> Progress {
  claim backing.is_current(state.books(), viewer.bridge, result)
  claim backing.has_no_contested_working(state.books(), state.remarks, viewer.bridge, result)
  claim every at, finding in result.review.findings {
    if result.disputes[at] is some(dispute) {
      dispute.positions == state.positions_on(viewer.bridge, finding.quantity, result.versions[at])
    }
  }

  claim every at, finding in result.review.findings {
    if result.is_working[at] and finding.working_candidate is some(team) {
      saved = state.positions_on(viewer.bridge, finding.quantity, result.versions[at])
      saved.adopted() != team.other()
    }
  }

  var subjects = Map<Text, Subject>()
  for (name, sheets) in open_sheets(state, viewer) {
    invariant every done, subject in subjects {
      backing.is_saved(state.books(), viewer.bridge, done, subject)
    }

    part = state.latest_part(viewer.bridge, name) else panic("a listed part has criteria")
    subjects[name] = Subject { criteria: part.criteria, criteria_set_at: part.stamp, sheets }
  }

  Progress(
    Review(subjects),
    (quantity, version) => state.positions_on(viewer.bridge, quantity, version),
    (quantity, team) => state.is_contested(viewer.bridge, quantity, team),
  )
}

// Each part's name, and its sheets unless it's sealed.
pub fn open_sheets(state: State, viewer: Viewer) -> List<(Text, Sheets?)> {
  state.part_names(viewer.bridge).map(part => (part, both_sheets(state, viewer, part)))
}

fn both_sheets(state: State, viewer: Viewer, part: Str) -> Sheets? {
  claim if result is some(sheets) {
    backing.are_latest(state.books(), viewer.bridge, part, sheets)
  }

  by_designer = try access.read_submission(state, viewer, part, :designer, 1)
  by_checker = try access.read_submission(state, viewer, part, :checker, 1)
  Sheets {
    opened_at: max(by_designer.sheet.submitted_at, by_checker.sheet.submitted_at),
    designer: try access.latest_sheet(state, viewer, part, :designer),
    checker: try access.latest_sheet(state, viewer, part, :checker),
  }
}
