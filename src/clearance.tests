import json
import ./criteria { Criteria }
import ./dispute { Positions }
import ./review { Review, Sheets, Subject }
import ./samples { figures, first_sheet }

// The designer's deck is revised at stamp 2, and every query has the same positions.
fn versions(deck: Str, positions: Positions) -> List<Stamp?> {
  criteria = json.try_decode<Criteria>(`{"tolerance_percent":2}`) else panic("those are criteria")
  var subjects = Map<Text, Subject>()
  for (part, results) in [
    ("deck", "weight 100 kN; width 9 m"),
    ("pier", "load 50 kN deck.weight"),
    ("footing", "pressure 5 kPa pier.load"),
    ("parapet", "length 9 m deck.width"),
  ] {
    agreed = first_sheet(part, results)
    designer = if part == "deck" {
      Frozen.of(agreed.revised(figures(part, deck), 2))
    } else {
      agreed
    }

    subjects[part] = Subject {
      criteria,
      criteria_set_at: 1,
      sheets: Sheets { designer, checker: agreed, opened_at: 1 },
    }
  }

  clearance = Clearance(Progress(Review(subjects), (_, _) => positions, (_, _) => false))
  ["deck", "pier", "footing", "parapet"].map(part => clearance.version(part))
}

test versions {
  "weight 100 kN; width 9 m", Positions {}                               => [1, 1, 1, 1]
  "weight 101 kN; width 9 m", Positions {}                               => [2, none, none, 1]
  "weight 100 kN; width 9 m; extra 1 m", Positions {}                    => [none, 1, 1, 1]
  "weight 100 kN; width 9 m; extra 1 m", Positions { ruling: :designer } => [2, 1, 1, 1]
  "weight 100 kN; width 9 m; extra 1 m", Positions { ruling: :checker }  => [none, 1, 1, 1]
}
