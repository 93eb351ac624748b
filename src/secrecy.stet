// Proves that a sealed sheet makes no difference to anyone outside its team. There's a proof here
// for each function that reads sheets, and main.stet rules out any other. Nothing calls this code.
import error
import server/private_rows { Private }
import ./access { Viewer }
import ./loading
import ./roles { Team }
import ./sheets { NewSheet }
import ./state { State, Submission }

// Another submission, to put in place of one that's saved.
pub data Swap { bridge: Text, part: Text, team: Team, revision: Int, other: Submission }

// Makes the swap if it's of a sheet that the viewer mustn't see. This doesn't call access.stet, or
// a mistake there would change the rule along with the code.
fn swap_secret(edit state: State, viewer: Viewer, swap: Swap) {
  Swap { bridge, part, team, revision, other } = swap
  is_sealed = not state.sheets.has((bridge, part, team.other().name, 1))
  is_secret = viewer.bridge != bridge or (is_sealed and viewer.role.name != team.name)
  key = (bridge, part, team.name, revision)
  if is_secret and state.sheets.has(key) { state.sheets.put(key, Private(team.name, other)) }
}

type Outcome<T> = replied(T) | refused(error.Error)

fn outcome<T>(reply: fn() -> T fails error.Error) -> Outcome<T> {
  :replied(reply() catch refusal { return :refused(refusal) })
}

// Asking for a sheet gets the same sheet, or the same refusal.
pub fn secret_changes_no_sheet(
  edit state: State,
  viewer: Viewer,
  swap: Swap,
  part: Str,
  team: Team,
  revision: Int?,
) -> ProofOnly<Bool> fails nothing {
  claim result

  before = outcome(() => sheets.view(state, viewer, part, team, revision))
  swap_secret(edit state, viewer, swap)
  after = outcome(() => sheets.view(state, viewer, part, team, revision))
  proof_only(identical(before, after))
}

// Submitting a sheet saves the same one, or gets the same refusal.
pub fn secret_changes_no_submission(
  edit state: State,
  viewer: Viewer,
  swap: Swap,
  part: Str,
  new: NewSheet,
) -> ProofOnly<Bool> fails nothing {
  claim result

  before = outcome(() => sheets.revised_sheet(state, viewer, part, new))
  swap_secret(edit state, viewer, swap)
  after = outcome(() => sheets.revised_sheet(state, viewer, part, new))
  proof_only(identical(before, after))
}

// A review is given the same sheets, and comparisons, agendas, queries and certificates come from
// it.
pub fn secret_changes_no_review(edit state: State, viewer: Viewer, swap: Swap) -> ProofOnly<Bool>
    fails nothing {
  claim result

  before = loading.open_sheets(state, viewer)
  swap_secret(edit state, viewer, swap)
  after = loading.open_sheets(state, viewer)
  proof_only(identical(before, after))
}
