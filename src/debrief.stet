// The debriefing: what each stage supplied, and where the design fell short.
import unicode
import ./advice
import ./forecast
import ./mission { Mission }
import ./status
import ./units { kg, speed }

pub fn page(mission: Mission) -> Text {
  sections = [
    "Debriefing of the mission to {mission.moon.title}\n",
    burn_table(mission),
    stage_table(mission),
    "{status.mass_budget(mission)}\n",
    verdict(mission),
  ]
  docking = advice.to_dock(mission).map(sentence => "\n{sentence}") else ""
  "{sections.join("\n")}{docking}"
}

fn burn_table(mission: Mission) -> Text {
  if mission.burns.is_empty() { return "No engine has fired.\n" }
  var rows: List<List<Text>> = [["maneuver", "stage", "fuel burned", "speed change"]]
  for burn in mission.burns {
    title = burn.leg.title(mission.moon)
    rows.push([title, "{burn.stage + 1}", kg(burn.fuel_used), speed(burn.speed_change)])
  }

  unicode.format_table(rows, [:left, :right, :right, :right])
}

fn stage_table(mission: Mission) -> Text {
  var rows: List<List<Text>> = [["stage", "supplied", "fuel left", "where"]]
  for index, stage in reverse mission.stages {
    supplied: Text = if stage.exhaust_speed() is none {
      "no engine"
    } else {
      speed(supplied_by(mission, index))
    }

    rows.push(["{index + 1}", supplied, kg(stage.fuel), status.whereabouts(stage, mission.moon)])
  }

  rows.push(["all", speed(mission.burns.sum(burn => burn.speed_change))])
  unicode.format_table(rows, [:right, :right, :right])
}

fn supplied_by(mission: Mission, stage: Size) -> Int {
  mission.burns.filter(burn => burn.stage == stage).sum(burn => burn.speed_change)
}

fn verdict(mission: Mission) -> Text {
  if mission.position is :after(:reentry) { return homecoming(mission) }
  shortfall = forecast.least_shortfall(mission) else return way_home(mission)
  heading = if mission.is_stranded() {
    "The design fell short."
  } else {
    "The design will fall short, if you fly on stage by stage and park nothing more."
  }

  missing = speed(shortfall.to_get_home(mission.moon))
  cause = shortfall.explanation(mission.moon)
  "{heading}\n{cause}\nFrom there, the rest of the trip takes {missing}."
}

// For a ship that isn't home yet, and can get there.
fn way_home(mission: Mission) -> Text {
  if mission.has_turned_back() {
    "The ship can get home, but it turned back without landing on {mission.moon.title}."
  } else {
    "Nothing has fallen short. The ship has what it takes to finish the trip."
  }
}

fn homecoming(mission: Mission) -> Text {
  moon = mission.moon.title
  if mission.burns.any(burn => burn.leg is :descent) {
    "It worked! The ship landed on {moon} and came home."
  } else if mission.burns.any(burn => burn.leg is :outbound) {
    "The ship circled {moon} and came home, but didn't land there."
  } else {
    "The ship came home without reaching {moon}."
  }
}
