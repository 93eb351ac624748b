// The refusals that several routes make, apart from those about the caller, which access.stet has.
import error
import ./roles { Team }
import ./schedule { Schedule }
import ./sheet { Sheet }
import ./state { State }

pub fn check_part_exists(state: State, bridge: Str, part: Str) {
  if state.part_revision(bridge, part) == 0 { fail error.not_found() }
}

pub fn check_no_clash(schedule: Schedule, team: Team, sheet: Sheet) {
  name = schedule.find_clash(team, sheet) else return
  fail error.with_field(
    error.new(422, "two of the {team}'s results would count as it", code: "name_clash"),
    name,
  )
}
