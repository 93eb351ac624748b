import ./samples { figures, first_sheet }

test "a new value, unit or input is a revision, and so is adding or withdrawing a figure" {
  first = first_sheet("deck", "same 1 m; value 1 m; unit 1 m; input 1 m; gone 1 m")
  second =
    first.revised(figures("deck", "same 1 m; value 2 m; unit 1 ft; input 1 m same; new 1 m"), 7)
  expect second.changed_at.get("same") == 1
  for name in ["value", "unit", "input", "gone", "new"] { expect second.changed_at.get(name) == 7 }
}

fn flaw(deck: Str, pier: Str) -> Flaw? {
  find_flaw(
    Map.of(
      [("deck", deck), ("pier", pier)],
      ((part, text)) => (Text(part), first_sheet(part, text)),
    )
  )
}

test flaw {
  "b 1 m a; a 1 m", "a 1 m deck.a deck.b" => none
  "a 1 m pier.a", "a 1 m; b 1 m deck.a"   => none
  "a 1 m", "b 1 m a"                      => :unknown_input("pier.b", "pier.a")
  "a 1 m a", "a 1 m"                      => :circular(["deck.a"])
  "a 1 m pier.a", "a 1 m deck.a"          => :circular(["deck.a", "pier.a"])
}
