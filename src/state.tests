// These tests break each rule in rules.stet on purpose. The routes never do, so nothing else
// would notice if a rule were weakened or removed.

import json

// Bridge "b" has one person in each role, who is named for it.
fn staffed() -> State {
  var state = State {}
  state.bridges.put("b", Bridge { name: "Sound Crossing" })
  for role in Role.all {
    state.seats.put(("b", role.name), Seat { name: role.name, role })
  }

  state
}

fn is_allowed(user_id: Str, before: State, make_edit: fn(edit State)) -> Bool {
  var after = copy before, tx = saved_state.fake_tx(user_id, Moment.epoch())
  make_edit(edit after)
  saved_state.run_rules(before, after, edit tx)
  tx.broken_rule is none
}

test "a bridge is never rewritten" {
  expect not is_allowed("chief", staffed(), state => state.bridges.remove("b"))
}

test "nobody changes sides" {
  seat = Seat { name: "designer", role: :checker }
  expect not is_allowed("chief", staffed(), state => state.seats.put(("b", "designer"), seat))
  expect not is_allowed("chief", staffed(), state => state.seats.remove(("b", "designer")))
}

test "only a chief engineer appoints or removes people" {
  seat = Seat { name: "bo", role: :checker }
  expect is_allowed("chief", staffed(), state => state.seats.put(("b", "bo"), seat))
  expect not is_allowed("checker", staffed(), state => state.seats.put(("b", "bo"), seat))
}

fn signature() -> Signature { Signature { name: "ann", at: Moment.epoch() } }

fn add_part(edit state: State) {
  criteria = json.try_decode<Criteria>(`{"tolerance_percent":2}`) else panic("those are criteria")
  state.parts.put(("b", "deck", 1), Part { criteria, stamp: 1, signed: signature() })
}

test "criteria are only added to, and by a chief engineer" {
  var before = staffed()
  expect is_allowed("chief", before, state => add_part(edit state))
  expect not is_allowed("designer", before, state => add_part(edit state))

  add_part(edit before)
  expect not is_allowed("chief", before, state => state.parts.remove(("b", "deck", 1)))
}

test "criteria take the next stamp and revision" {
  var before = staffed()
  add_part(edit before)
  first = before.latest_part("b", "deck") else panic("it was just added")
  (stamp, revision) = (each(1..=3), each(2..=3))
  expect is_allowed("chief", before, state => state.parts.put(("b", "deck", revision), Part {
    ..first,
    stamp,
  })) == (stamp == 2 and revision == 2)
}

fn add_sheet(edit state: State, team: Str, owner: Str) {
  submission = Submission { sheet: Frozen.of(Sheet {}), is_blind: true, signed: signature() }
  state.sheets.put(("b", "deck", team, 1), Private(owner, submission))
}

test "sheets are only added to, and by their own team" {
  var before = staffed()
  expect is_allowed("checker", before, state => add_sheet(edit state, "checker", "checker"))
  expect not is_allowed("checker", before, state => add_sheet(edit state, "checker", "designer"))
  expect not is_allowed("checker", before, state => add_sheet(edit state, "designer", "designer"))
  expect not is_allowed("chief", before, state => add_sheet(edit state, "chief", "chief"))

  add_sheet(edit before, "checker", "checker")
  expect not is_allowed(
    "checker",
    before,
    state => state.sheets.remove(("b", "deck", "checker", 1)),
  )
}

fn may_save(role: Role, before: State, positions: Positions) -> Bool {
  is_allowed(role.name, before, state => state.positions.put(("b", "deck.sag", 3), positions))
}

test "each role speaks only for itself, and a decision is final" {
  role = each(Role.all)
  var before = staffed()
  expect may_save(role, before, Positions { designer: :checker }) == (role is :designer)
  expect may_save(role, before, Positions { checker: :checker }) == (role is :checker)

  deadlock = Positions { designer: :designer, checker: :checker }
  before.positions.put(("b", "deck.sag", 3), deadlock)
  expect may_save(role, before, Positions { ..deadlock, ruling: :checker }) == (role is :chief)

  before.positions.put(("b", "deck.sag", 3), Positions { ..deadlock, ruling: :checker })
  expect not may_save(role, before, Positions { ..deadlock, ruling: :designer })
}

test "a ruling is only made on a deadlock" {
  unheard = each(Positions {}, Positions { designer: :designer }, Positions { checker: :checker })
  var before = staffed()
  before.positions.put(("b", "deck.sag", 3), unheard)
  expect not may_save(:chief, before, Positions { ..unheard, ruling: :checker })
}

test "remarks are only added to, and in their author's own role" {
  var before = staffed()
  remark = Remark { version: 3, role: :checker, backs: none, text: "No.", signed: signature() }
  for role in Role.all {
    expect is_allowed(role.name, before, state => state.remarks.put(("b", "deck.sag", 1), remark))
      == (role is :checker)
  }

  before.remarks.put(("b", "deck.sag", 1), remark)
  expect not is_allowed("checker", before, state => state.remarks.remove(("b", "deck.sag", 1)))
}

fn may_replace(was: Certificate, now: Certificate) -> Bool {
  var before = staffed()
  before.certificates.put(("b", "deck", 1), was)
  is_allowed("checker", before, state => state.certificates.put(("b", "deck", 1), now))
}

fn certificate(version: Stamp) -> Certificate {
  Certificate {
    version,
    issued_at: Moment.epoch(),
    criteria_revision: 1,
    designer_revision: 1,
    checker_revision: 1,
  }
}

fn Certificate.as_reopened(self) -> Certificate {
  Certificate { ..self, reopened: Reopening { part: "deck", signed: signature() } }
}

test "a certificate can only be reopened, and only once" {
  (issued, reopened) = (certificate(3), certificate(3).as_reopened())
  expect may_replace(issued, reopened)
  expect not may_replace(reopened, issued)
  expect not may_replace(issued, Certificate { ..issued, version: 4 })
}

fn may_issue(before: State, number: Int, version: Stamp) -> Bool {
  is_allowed(
    "checker",
    before,
    state => state.certificates.put(("b", "deck", number), certificate(version)),
  )
}

test "a new certificate is for a saved version, and follows a reopened one" {
  var before = staffed()
  add_part(edit before)
  expect may_issue(before, 1, version: 1) and not may_issue(before, 1, version: 2)

  before.certificates.put(("b", "deck", 1), certificate(1))
  expect not may_issue(before, 2, version: 1)

  before.certificates.put(("b", "deck", 1), certificate(1).as_reopened())
  expect may_issue(before, 2, version: 1) and not may_issue(before, 3, version: 1)
}

test "nobody who is over their allowance stores more" {
  total = each(allowance.max_bytes, allowance.max_bytes + 1)
  var before = staffed()
  before.bytes_stored.put("chief", total)
  expect is_allowed("chief", before, state => {
    add_part(edit state)
    allowance.charge_for_rows(before, edit state, "chief")
  }) == (total == allowance.max_bytes)

  // They can still remove someone.
  expect is_allowed("chief", before, state => {
    state.seats.put(("b", "checker"), Seat { name: "checker", role: :checker, is_active: false })
    allowance.charge_for_rows(before, edit state, "chief")
  })
}
