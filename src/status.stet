// What the designer is told while she flies.
import unicode
import ./mission { Burn, Mission }
import ./units { kg, speed }

pub fn briefing(mission: Mission) -> Text {
  trip = speed(mission.moon.round_trip_cost())
  "Mission to {mission.moon.title}. The round trip takes {trip}.\n{situation(mission)}"
}

pub fn after_burn(mission: Mission, burn: Burn) -> Text {
  fuel = mission.stages[burn.stage].fuel
  rest: Text = if fuel == 0 { "is dry" } else { "has {kg(fuel)} left" }
  burned = "Stage {burn.stage + 1} burned {kg(burn.fuel_used)} for {speed(burn.speed_change)}"
  "{burned}, and {rest}.\n{situation(mission)}"
}

pub fn page(mission: Mission) -> Text {
  var rows: List<List<Text>> = [["stage", "mass", "fuel left"]]
  for index, stage in reverse mission.stages {
    rows.push(["{index + 1}", kg(stage.mass()), kg(stage.fuel)])
  }

  stages = unicode.format_table(rows, [:right, :right, :right])
  "{stages}\n{mass_budget(mission)}\n{situation(mission)}"
}

fn mass_budget(mission: Mission) -> Text {
  attached = mission.attached_mass().with_commas()
  burned = mission.burned_mass().with_commas()
  "{attached} attached + {burned} burned = {kg(mission.launch_mass)} at launch"
}

// Where the ship is, and what comes next.
fn situation(mission: Mission) -> Text {
  moon = mission.moon
  (leg, to_go) = mission.position.next_leg(moon) else return "The crew is home."
  place = mission.position.place() else return "The {leg.title(moon)} has {speed(to_go)} to go."
  "The ship is {place.phrase(moon)}. Next is the {leg.title(moon)}, {speed(to_go)}."
}
