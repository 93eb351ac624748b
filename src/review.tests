import json
import ./dispute { Positions }
import ./progress { Progress }
import ./samples { figures, first_sheet }

fn plain_criteria() -> Criteria {
  json.try_decode<Criteria>(`{"tolerance_percent":2}`) else panic("those are criteria")
}

// Each part has a name, and the designer's and the checker's results.
fn review(parts: [(Str, Str, Str)]) -> Review {
  var subjects = Map<Text, Subject>()
  for (part, designer, checker) in parts {
    sheets = Sheets {
      designer: first_sheet(part, designer),
      checker: first_sheet(part, checker),
      opened_at: 1,
    }

    subjects[part] = Subject { criteria: plain_criteria(), criteria_set_at: 1, sheets }
  }

  Review(subjects)
}

// Lists each query, with what it may follow from.
fn Review.summary(self) -> Text {
  progress = Progress(copy self, (_, _) => Positions {}, (_, _) => false)
  queries = @derivation.in_order().filter(at => @findings[at].reason is not none)
  queries
    .map(
      at => @findings[at].quantity + progress.possible_causes(at).map(cause => "<{cause}").join("")
    )
    .sorted()
    .join(" ")
}

fn deck(designer: Str, checker: Str) -> Text { review([("deck", designer, checker)]).summary() }

test deck {
  "a 1 m; b 2 m a", "a 1000 mm; b 200 cm a"               => ""
  "a 1 m; b 2 m a", "a 1 m; b 3 m a"                      => "deck.b"
  "b 2 m a; a 1 m", "b 4 m a; a 2 m"                      => "deck.a deck.b<deck.a"
  "a 1 m; b 2 m", "a 2 m; b 4 m"                          => "deck.a deck.b"
  // One team's derivation is enough.
  "a 1 m; b 2 m", "a 2 m; b 4 m a"                        => "deck.a deck.b<deck.a"
  // A difference that's within tolerance may still be passed on.
  "a 1 m; b 99 m a; c 1 m b", "a 2 m; b 100 m a; c 2 m b" => "deck.a deck.c<deck.a"
  "k 2 1; b 2 m k", "b 1 m"                               => "deck.b<deck.k deck.k"
  "a 1 m; b 2 m a", "a 2 m b; b 4 m"                      => "deck.a deck.b"
}

test "a disagreement is traced to another part" {
  parts = [
    ("pier", "load 1 kN deck.weight", "load 2 kN deck.weight"),
    ("deck", "weight 2 kN", "weight 4 kN"),
  ]
  expect review(parts).summary() == "deck.weight pier.load<deck.weight"
}

test "a disagreement may follow from a figure that's still sealed" {
  found = review([("pier", "load 1 kN deck.weight", "load 2 kN")])
  expect found.summary() == "pier.load<deck.weight"
}

test "a figure is outdated once its team revises an input in another part" {
  var subjects = review([
    ("deck", "weight 2 kN; span 9 m", "weight 2 kN; span 9 m"),
    ("pier", "load 1 kN deck.weight; gap 1 m deck.span", "load 1 kN deck.weight; gap 1 m"),
  ]).subjects

  edit deck_subject = subjects.get("deck") else panic("there's a deck")
  edit sheets = deck_subject.sheets else panic("it's open")
  sheets.checker = Frozen.of(sheets.checker.revised(figures("deck", "weight 2.01 kN; span 8 m"), 2))
  outdated = Review(subjects).findings.filter(finding => not finding.outdated.is_empty())
  expect outdated.map(finding => "{finding.quantity} {finding.outdated[0]}")
    == ["pier.load checker"]
  expect outdated[0].outdated.size == 1
}
