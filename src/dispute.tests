fn status(designer: Team?, checker: Team?, ruling: Team?, sound: List<Team>) -> Status {
  Dispute { positions: Positions { designer, checker, ruling }, sound }.status()
}

test status {
  none, none, none, [:designer, :checker]         => :awaiting_answers
  :checker, none, none, [:designer, :checker]     => :awaiting_answers
  :checker, :checker, none, [:designer, :checker] => :settled
  :checker, :checker, none, [:designer]           => :revision_needed
  :designer, :checker, none, [:designer]          => :deadlocked
  :designer, :checker, :designer, [:designer]     => :settled
  :designer, :checker, :checker, [:designer]      => :revision_needed
  none, none, none, []                            => :revision_needed
}

test "a team can give way in a deadlock, and can't take that back" {
  var dispute = Dispute {
    positions: Positions { designer: :designer, checker: :checker },
    sound: [:checker],
  }

  dispute.positions = dispute.answered(:designer, backs: :checker)
  expect dispute.status() == :settled
  expect dispute.answered(:designer, backs: :designer) fails :already_decided
  expect dispute.ruled(adopts: :designer) fails :not_deadlocked
}
