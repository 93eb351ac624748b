// How much one member may store. Nothing in a bridge's record is ever deleted, so it's for life.
import bytes
import error
import server/http { Body }
import ./state { State }

pub const max_bytes = 200_000_000
const bytes_per_request = 1_000
const bytes_per_row = 500  // for its key, and its place in the table and any index

// Call this in each change that adds to the record. It charges for the request, whose reply may be
// kept for a repeat, and refuses a member who has no room left.
pub fn spend(edit state: State, member: Str, body: Body) {
  total = (state.bytes_stored.get(member) else 0) + bytes_per_request + body.bytes.size
  if total > max_bytes {
    fail error.conflict("You've stored as much as one member may.", code: "over_allowance")
  }

  state.bytes_stored.put(member, total)
}

// The store calls this at the end of every change. A small request can add large rows, or many.
pub fn charge_for_rows(before: State, edit after: State, member: Str) {
  added = growth(before, after)
  if added > 0 {
    after.bytes_stored.put(member, (after.bytes_stored.get(member) else 0) + added)
  }
}

fn growth(before: State, after: State) -> Int {
  // A new table won't compile until it's listed here.
  State { bridges, seats, parts, sheets, positions, remarks, certificates, bytes_stored: _ } = after
  Int(
    bridges.total_change(before.bridges, row => weight(row))
      + seats.total_change(before.seats, row => weight(row))
      + parts.total_change(before.parts, row => weight(row))
      + sheets.total_change(before.sheets, row => weight(row))
      + positions.total_change(before.positions, row => weight(row))
      + remarks.total_change(before.remarks, row => weight(row))
      + certificates.total_change(before.certificates, row => weight(row))
  )
}

fn weight<T: Owned>(row: T) -> Int {
  bytes_per_row + (bytes.memory_size(row) else panic("every kind of row can be measured"))
}

test "a member can store up to the allowance, whatever others have stored" {
  var state = State {}
  state.bytes_stored.put("ann", max_bytes - bytes_per_request - 2)
  expect spend(edit state, "ann", Body { bytes: "abc" }) fails error.Error { status: 409, .. }
  spend(edit state, "ann", Body { bytes: "ab" })
  expect spend(edit state, "ann", Body { bytes: "" }) fails error.Error { status: 409, .. }
  spend(edit state, "bo", Body { bytes: "abc" })
}
