// What the designer is told while she flies.
import unicode
import ./mission { Mission }
import ./route { Place }
import ./units { kg, speed }

pub fn briefing(mission: Mission) -> Text {
  trip = speed(mission.moon.round_trip_cost())
  "Mission to {mission.moon.title}. The round trip takes {trip}.\n{situation(mission)}"
}

pub fn page(mission: Mission) -> Text {
  var rows: List<List<Text>> = [["stage", "mass", "fuel left"]]
  for index, stage in reverse mission.stages {
    rows.push(["{index + 1}", kg(stage.mass()), kg(stage.fuel)])
  }

  "{unicode.format_table(rows, [:right, :right, :right])}\n{situation(mission)}"
}

fn situation(mission: Mission) -> Text {
  "The ship is {Place.home.phrase(mission.moon)}, and has a mass of {kg(mission.launch_mass)}."
}
