// The debriefing: what each stage supplied, and how the mission went.
import unicode
import ./mission { Mission }
import ./status
import ./units { kg, speed }

pub fn page(mission: Mission) -> Text {
  sections = [
    "Debriefing of the mission to {mission.moon.title}\n",
    burn_table(mission),
    stage_table(mission),
    status.mass_budget(mission),
  ]
  sections.join("\n")
}

fn burn_table(mission: Mission) -> Text {
  if mission.burns.is_empty() { return "No engine has fired.\n" }
  var rows: List<List<Text>> = [["maneuver", "stage", "fuel burned", "speed change"]]
  for burn in mission.burns {
    title = burn.leg.title(mission.moon)
    rows.push([title, "{burn.stage + 1}", kg(burn.fuel_used), speed(burn.speed_change)])
  }

  unicode.format_table(rows, [:left, :right, :right, :right])
}

fn stage_table(mission: Mission) -> Text {
  var rows: List<List<Text>> = [["stage", "supplied", "fuel left", "where"]]
  for index, stage in reverse mission.stages {
    supplied: Text = if stage.exhaust_speed() is none {
      "no engine"
    } else {
      speed(supplied_by(mission, index))
    }

    rows.push(["{index + 1}", supplied, kg(stage.fuel), status.whereabouts(stage, mission.moon)])
  }

  rows.push(["all", speed(mission.burns.sum(burn => burn.speed_change))])
  unicode.format_table(rows, [:right, :right, :right])
}

fn supplied_by(mission: Mission, stage: Size) -> Int {
  mission.burns.filter(burn => burn.stage == stage).sum(burn => burn.speed_change)
}
