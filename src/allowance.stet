// How much one member may store. Nothing in a bridge's record is ever deleted, so it's for life.
import error
import server/http { Body }
import ./state { State }

const max_bytes = 200_000_000
const bytes_per_request = 1_000

// Call this in each change that adds to the record.
pub fn spend(edit state: State, member: Str, body: Body) {
  total = (state.bytes_stored.get(member) else 0) + bytes_per_request + body.bytes.size
  if total > max_bytes {
    fail error.conflict("You've stored as much as one member may.", code: "over_allowance")
  }

  state.bytes_stored.put(member, total)
}

test "a member can store up to the allowance, whatever others have stored" {
  var state = State {}
  state.bytes_stored.put("ann", max_bytes - bytes_per_request - 2)
  expect spend(edit state, "ann", Body { bytes: "abc" }) fails error.Error { status: 409, .. }
  spend(edit state, "ann", Body { bytes: "ab" })
  expect spend(edit state, "ann", Body { bytes: "" }) fails error.Error { status: 409, .. }
  spend(edit state, "bo", Body { bytes: "abc" })
}
