// A short way for tests to write figures.
import ./exact { Amount }
import ./names
import ./sheet { Figure, Sheet }
import ./units { Unit }

// Reads text such as "span 40 m; weight 900 kN span soil.density", where each result has a name, a
// value, a unit and then any inputs.
pub fn figures(part: Str, text: Str) -> Map<Text, Figure> {
  var found = Map<Text, Figure>()
  for line in text.split(';') {
    words = line.words().list()
    found[words[0]] = Figure {
      value: Amount.read(words[1]) else panic("that's a number"),
      unit: Unit.read(words[2]) else panic("that's a unit"),
      derived_from: words[3..].map(input => names.resolve(input, part)).sorted(),
    }
  }

  found
}

pub fn first_sheet(part: Str, text: Str) -> Frozen<Sheet> {
  Frozen.of(Sheet {}.revised(figures(part, text), 1))
}
