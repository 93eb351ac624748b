// The rules that `State.rules` checks on every change. state.tests breaks each on purpose.
//
// `guard_rule` only checks a rule. `keeps_rule` checks it too, and returns an answer for a `proved
// require`, by which `stet prove` shows that no route can break it. That line never runs, so it
// can't make the call itself. Don't fold the pair into a helper, or a proof that fails won't say
// which rule it's about, and `stet review` will take them all for one.
part of state

fn bridge_rules(before: State, after: State, edit tx: Tx) {
  bridges_are_fixed = tx.keeps_rule(
    "a bridge is never rewritten",
    after.bridges.all_old_rows(before.bridges, _ => false),
  )
  proved require bridges_are_fixed

  roles_are_fixed = tx.keeps_rule(
    "nobody changes sides",
    after.seats.all_changes(before.seats, (_, was, now) => {
      was is none or now?.role == was?.role
    }),
  )
  proved require roles_are_fixed

  seated_by_chief = tx.keeps_rule(
    "only a chief engineer appoints or removes people",
    after.seats.all_changes(before.seats, ((bridge, _), _, _) => {
      not before.bridges.has(bridge) or before.role(bridge, tx.user_id) == :chief
    }),
  )
  proved require seated_by_chief
}

fn criteria_rules(before: State, after: State, edit tx: Tx) {
  set_by_chief = tx.keeps_rule(
    "criteria are only added to, and by a chief engineer",
    after.parts.all_changes(before.parts, ((bridge, _, _), was, _) => {
      was is none and before.role(bridge, tx.user_id) == :chief
    }),
  )
  proved require set_by_chief

  // With `issued_in_turn`, this makes each change later than every certificate issued before it.
  stamped_in_order = tx.keeps_rule(
    "criteria take the next stamp and revision",
    after.parts.all_changes(before.parts, ((bridge, part, revision), _, now) => {
      now?.stamp == before.next_stamp(bridge) and revision == before.part_revision(bridge, part) + 1
    }),
  )
  proved require stamped_in_order
}

fn sheet_rules(before: State, after: State, edit tx: Tx) {
  by_own_team = tx.keeps_rule(
    "sheets are only added to, and by their own team",
    after.sheets.all_changes(before.sheets, ((bridge, _, team, _), was, now) => {
      was is none and now?.owner == team and before.role(bridge, tx.user_id)?.team()?.name == team
    }),
  )
  proved require by_own_team
}

fn discussion_rules(before: State, after: State, edit tx: Tx) {
  speaks_for_self = tx.keeps_rule(
    "each role speaks only for itself, and a decision is final",
    after.positions.all_changes(before.positions, ((bridge, _, _), was, now) => {
      earlier = was else Positions {}
      earlier.adopted() is none and now is some(later) and match before.role(bridge, tx.user_id) {
        some(:designer) => later == Positions { ..earlier, designer: later.designer }
        some(:checker) => later == Positions { ..earlier, checker: later.checker }
        some(:chief) => later == Positions { ..earlier, ruling: later.ruling }
        none => false
      }
    }),
  )
  proved require speaks_for_self

  on_deadlock = tx.keeps_rule(
    "a ruling is only made on a deadlock",
    after.positions.all_changes(before.positions, (_, was, now) => {
      now?.ruling is none or (was?.designer is some(a) and was?.checker is some(b) and a != b)
    }),
  )
  proved require on_deadlock

  in_own_role = tx.keeps_rule(
    "remarks are only added to, and in their author's own role",
    after.remarks.all_changes(before.remarks, ((bridge, _, _), was, now) => {
      was is none and now is some(remark) and before.role(bridge, tx.user_id) == remark.role
    }),
  )
  proved require in_own_role
}

fn certificate_rules(before: State, after: State, edit tx: Tx) {
  certificates = after.certificates
  only_reopened = tx.keeps_rule(
    "a certificate can only be reopened, and only once",
    certificates.all_changes(before.certificates, (_, was, now) => {
      was is none or (now is some(later) and was == Certificate { ..later, reopened: none })
    }),
  )
  proved require only_reopened

  issued_in_turn = certificates.all_changes(
    before.certificates,
    ((bridge, part, number), was, now) => {
      was is not none
        or (now is some(new)
          and new.version < after.next_stamp(bridge)
          and number == before.certificates.count_under((bridge, part)) + 1
          and (number == 1 or certificates.get((bridge, part, number - 1))?.reopened is not none))
    },
  )

  // This one isn't proved. A version comes from the stamps in saved rows, and a proof starts from
  // any rows at all, even those with a stamp that's still to come.
  tx.guard_rule(
    "a new certificate is for a saved version, and follows a reopened one",
    issued_in_turn,
  )
}

// This catches a route that forgets `allowance.spend`. It isn't proved, since the charge is for
// the memory that rows take, and no claim says what that is.
fn allowance_rules(before: State, after: State, edit tx: Tx) {
  tx.guard_rule(
    "nobody who is over their allowance stores more",
    after.bytes_stored.all_old_rows(before.bytes_stored, total => total <= allowance.max_bytes),
  )
}
