// What the designer is told while she flies.
import unicode
import ./advice
import ./mission { Burn, Mission }
import ./route { Moon }
import ./stage { Stage }
import ./units { kg, speed }

pub fn briefing(mission: Mission) -> Text {
  trip = speed(mission.moon.round_trip_cost())
  "Mission to {mission.moon.title}. The round trip takes {trip}.\n{situation(mission)}"
}

pub fn after_burn(mission: Mission, burn: Burn) -> Text {
  fuel = mission.stages[burn.stage].fuel
  rest: Text = if fuel == 0 { "is dry" } else { "has {kg(fuel)} left" }
  burned = "Stage {burn.stage + 1} burned {kg(burn.fuel_used)} for {speed(burn.speed_change)}"
  "{burned}, and {rest}.\n{situation(mission)}"
}

pub fn after_drop(mission: Mission, index: Size) -> Text {
  fuel = mission.stages[index].fuel
  waste: Text = if fuel == 0 { "" } else { ", with {kg(fuel)} of fuel still in it" }
  "Dropped stage {index + 1}{waste}. {ship_now(mission)}"
}

pub fn ship_now(mission: Mission) -> Text {
  "The ship is now {kg(mission.mass_budget().attached)}, with stage {mission.lowest_stage() + 1} lowest."
}

pub fn page(mission: Mission) -> Text {
  var rows: List<List<Text>> = [["stage", "mass", "fuel left", "where"]]
  for index, stage in reverse mission.stages {
    rows.push(["{index + 1}", kg(stage.mass()), kg(stage.fuel), whereabouts(stage, mission.moon)])
  }

  stages = unicode.format_table(rows, [:right, :right, :right])
  "{stages}\n{mass_budget(mission)}\n{situation(mission)}"
}

pub fn whereabouts(stage: Stage, moon: Moon) -> Text {
  match stage.whereabouts {
    :attached => "attached"
    :parked(place) => "parked {place.phrase(moon)}"
    :dropped => "dropped"
  }
}

pub fn mass_budget(mission: Mission) -> Text {
  budget = mission.mass_budget()
  terms = [
    "{budget.attached.with_commas()} attached",
    "{budget.parked.with_commas()} parked",
    "{budget.dropped.with_commas()} dropped",
    "{budget.burned.with_commas()} burned",
  ]
  "{terms.join(" + ")} = {kg(mission.launch_mass)}"
}

// Where the ship is, what comes next, and what to type.
fn situation(mission: Mission) -> Text {
  moon = mission.moon
  (leg, to_go) = mission.position.next_leg(moon) else return "The crew is home. Type 'debrief'."
  place = mission.position.place()
    else return "The {leg.title(moon)} has {speed(to_go)} to go. {advice.to_carry_on(mission)}"
  next = "Next is '{leg.maneuver.name}', which takes {speed(to_go)}."
  docking = advice.to_dock(mission).map(sentence => " {sentence}") else ""
  "The ship is {place.phrase(moon)}. {next}{docking}"
}
