// What the designer is told to type next, so that she gets as far as the forecast does.
import ./autopilot
import ./forecast
import ./mission { Mission }

// Returns none unless docking here and now gets the ship farther.
pub fn to_dock(mission: Mission) -> Text? {
  claim succeeds

  (leg, _) = try mission.position.next_leg(mission.moon)
  place = try mission.position.place()
  if mission.has_parked_at(place) and forecast.gains_by_docking_before(mission, leg) {
    "Type 'dock' first."
  } else {
    none
  }
}

// For a ship in the middle of a maneuver.
pub fn to_carry_on(mission: Mission) -> Text {
  claim succeeds

  match drops_before_next_burn(mission) {
    none => "Type 'debrief'."
    some(0) => "Type 'burn'."
    some(1) => "Type 'drop', then 'burn'."
    some(drops) => "Type 'drop' {drops} times, then 'burn'."
  }
}

// How many stages the autopilot drops before its first burn. It's none if it makes no burn.
fn drops_before_next_burn(mission: Mission) -> Size? {
  var stand_in = copy mission
  _ = autopilot.fly_on(edit stand_in, dockings: [])
  next = try stand_in.burns.get(mission.burns.size)
  mission.stages[..next.stage].count(stage => stage.is_attached())
}
