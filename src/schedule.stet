// The quantities that both teams must calculate for a part, and what each team calls them.
import json { Json }
import ./names { Name }
import ./record { Stamp }
import ./roles { Team }
import ./sheet { Sheet }

// What the teams call one quantity.
pub data OwnNames is Json { designer: Name? = none, checker: Name? = none }

pub fn OwnNames.of(self, team: Team) -> Name? {
  if team is :designer { @designer } else { @checker }
}

pub type Entries = Map<Name, OwnNames> where it.size <= 200, "can have at most 200 entries"

// It's read, shown and saved as just its entries.
pub type Schedule {
  pub readonly entries: Entries = Map(),
  // The quantity that each own name is listed for, by the team's position in `Team.all`.
  listed: [Map<Text, Text>; 2] = [Map(), Map()],
}
  claim every team: Team { is_index(@listed[Int(team)], @entries, team) }

spec fn is_index(listed: Map<Text, Text>, entries: Entries, team: Team) -> Bool {
  (every name, own_names in entries {
    if own_names.of(team) is some(own) { listed.get(own) == name }
  }) and every own, name in listed { entries.get(name)?.of(team) == own }
}

pub fn Schedule.new() -> Schedule { Schedule {} }

// Returns none if a name is listed twice for the team.
fn index(entries: Entries, team: Team) -> Map<Text, Text>? {
  claim if result is some(listed) { is_index(listed, entries, team) }

  var listed = Map<Text, Text>()
  for name, own_names in entries {
    own = own_names.of(team) else continue
    if listed.has(own) { return none }
    listed[own] = name
  }

  listed
}

pub Schedule is StandIn {
  As = Entries
  rejection = "can't list a name twice for one team"

  fn stand_in(self) -> Entries { copy @entries }

  fn from_stand_in(take entries: Entries) -> Schedule? {
    listed = [try index(entries, :designer), try index(entries, :checker)]
    Schedule { entries, listed }
  }
}

pub fn Schedule.is_empty(self) -> Bool { @entries.is_empty() }

pub fn Schedule.has(self, name: Str) -> Bool { @entries.has(name) }

pub fn Schedule.has_own_names(self) -> Bool { @listed.any(by_team => not by_team.is_empty()) }

// The name of the quantity that one of a team's results counts as.
pub fn Schedule.counts_as(self, team: Team, own: Str) -> Str {
  claim every name, own_names in @entries {
    if own_names.of(team) == own { result == name }
  }

  claim result == own or @entries.get(result)?.of(team) == own

  @listed[Int(team)].get(own) else own
}

// A scheduled quantity that no result of the team's could count as, if there is one. Reading a
// schedule doesn't refuse that, since the record may have one, and has to stay readable.
pub fn Schedule.find_unreachable(self, team: Team) -> Text? {
  claim if result is some(name) {
    @has(name) and every own: Text { @counts_as(team, own) != name }
  } else {
    every name, own_names in @entries { @counts_as(team, own_names.of(team) else name) == name }
  }

  for name, own_names in @entries {
    if own_names.of(team) is none and @counts_as(team, name) != name { return name }
  }

  none
}

// The name of the result on a team's sheet that counts as this quantity.
pub fn Schedule.result_for(self, team: Team, name: Str, sheet: Sheet) -> Text? {
  claim if result is some(own) {
    sheet.figures.has(own) and @counts_as(team, own) == name
  } else {
    every own, _ in sheet.figures { @counts_as(team, own) != name }
  }

  if @entries.get(name)?.of(team) is some(own) and sheet.figures.has(own) { return own }
  if sheet.figures.has(name) and @counts_as(team, name) == name { name } else { none }
}

// No two results on the sheet count as one quantity.
pub spec fn Schedule.keeps_apart(self, team: Team, sheet: Sheet) -> Bool {
  every own, _ in sheet.figures { @result_for(team, @counts_as(team, own), sheet) == own }
}

// A quantity that two of the sheet's results count as, if there is one.
pub fn Schedule.find_clash(self, team: Team, sheet: Sheet) -> Text? {
  claim (result is none) == @keeps_apart(team, sheet)

  for own, name in @listed[Int(team)] {
    if own != name
        and sheet.figures.has(own)
        and sheet.figures.has(name)
        and @counts_as(team, name) == name {
      return name
    }
  }

  none
}

// When the team last revised its own result for a quantity. If it has none now, that's the one that
// it withdrew last.
pub fn Schedule.revised_at(self, team: Team, name: Str, sheet: Sheet) -> Stamp {
  claim if @result_for(team, name, sheet) is some(own) {
    result == (sheet.changed_at.get(own) else 0)
  } else {
    (every own, stamp in sheet.changed_at {
      if @counts_as(team, own) == name { stamp <= result }
    })
      and (result == 0
        or any own, stamp in sheet.changed_at { @counts_as(team, own) == name and stamp == result })
  }

  if @is_empty() { return sheet.changed_at.get(name) else 0 }
  if @result_for(team, name, sheet) is some(own) { return sheet.changed_at.get(own) else 0 }

  var latest = 0
  if @entries.get(name)?.of(team) is some(own) { latest = sheet.changed_at.get(own) else 0 }
  if @counts_as(team, name) == name { latest = max(latest, sheet.changed_at.get(name) else 0) }
  latest
}
