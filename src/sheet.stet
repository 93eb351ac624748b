// One team's results for one part, and how they're revised.
import graph { Graph }
import json { Json }
import ./exact { Amount }
import ./names { Quantity }
import ./record { Stamp }
import ./units { Magnitude, Measure, Unit }

// A result, with the quantities that it was derived from, in order of name.
pub data Figure is Json { value: Amount, unit: Unit, derived_from: List<Quantity> }

pub spec fn Figure.magnitude(self) -> Magnitude { @unit.magnitude(@value) }

pub fn Figure.measure(self) -> Measure {
  claim result.value() == @magnitude()

  @unit.measure(@value)
}

pub fn Figure.text(self) -> Text { "{@value} {@unit}" }

pub data Sheet {
  figures: Map<Text, Figure> = Map(),
  // When each figure was last added, changed or withdrawn.
  changed_at: Map<Text, Stamp> = Map(),
  // When the team last submitted the sheet, and so stood by all of it.
  submitted_at: Stamp = 0,
}

// When any figure was last added, changed or withdrawn.
pub fn Sheet.last_changed_at(self) -> Stamp {
  claim every _, stamp in @changed_at { stamp <= result }

  var latest = 0
  for _, stamp in @changed_at { latest = max(latest, stamp) }
  latest
}

// Each figure that differs from the earlier sheet's is marked with `stamp`, and the rest keep
// theirs.
pub spec fn Sheet.is_revision_of(self, earlier: Sheet, stamp: Stamp) -> Bool {
  @submitted_at == stamp and every name: Text {
    @changed_at.get(name)
      == if @figures.get(name) == earlier.figures.get(name) {
        earlier.changed_at.get(name)
      } else {
        some(stamp)
      }
  }
}

// Replaces all of the figures.
pub fn Sheet.revised(self, figures: Map<Text, Figure>, stamp: Stamp) -> Sheet {
  claim result.figures == figures
  claim result.is_revision_of(self, stamp)

  var changed_at = copy @changed_at
  different =
    (figures.keys() + @figures.keys()).filter(name => figures.get(name) != @figures.get(name))
  for done, name in different {
    invariant every other: Text {
      changed_at.get(other)
        == if different[..done].has(other) { some(stamp) } else { @changed_at.get(other) }
    }

    changed_at[name] = stamp
  }

  Sheet { figures, changed_at, submitted_at: stamp }
}

// Why a team's sheets don't make up a calculation.
pub type Flaw = unknown_input(user: Quantity, input: Quantity) | circular(List<Quantity>)

// Checks one team's sheets, which are by part. Each input has to be one of that team's own figures,
// and nothing may be derived from itself. The other team's work plays no part, so a refusal can't
// reveal any of it.
pub fn find_flaw(sheets: Map<Text, Frozen<Sheet>>) -> Flaw? {
  var nodes = Map<Quantity, Int>()
  for part, sheet in sheets {
    for name, _ in sheet.figures { nodes.put(names.quantity(part, name), nodes.size) }
  }

  var inputs = Graph.new()
  for part, sheet in sheets {
    for name, figure in sheet.figures {
      for input in figure.derived_from {
        inputs.add(nodes.get(input) else return :unknown_input(names.quantity(part, name), input))
      }

      inputs.end_node()
    }
  }

  _ = inputs.reverse_toposort() catch cycle {
    quantities = nodes.keys()
    return :circular(cycle.nodes.map(node => quantities[Int(node)]))
  }

  none
}
