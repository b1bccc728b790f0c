// The workshop's plan for a trip: the best way to fly the design, and what would help if that
// falls short.
import ./design { Design }
import ./directions
import ./remedy
import ./route { Moon }
import ./stage
import ./units { speed }
import ./way { Choice, Outcome }

pub fn page(design: Design, moon: Moon) -> Text {
  Choice { parking_nothing, best } = way.choose(design, moon)
  var lines: List<Text> = ["Parking nothing: {phrase(parking_nothing)}"]
  if best.parking is some(parked) {
    lines.push("With '{parked.action().line()}' at {moon.title}: {phrase(best.outcome)}")
  }

  stage_count = stage.split(design.parts).size
  if best.outcome is :short(_, shortfall) {
    lines.push(shortfall.explanation(moon))
    if stage_count >= 2 and shortfall.leg is not :launch {
      lines.push("Other ways, such as parking in home orbit or not docking, weren't tried.")
    }
  }

  actions = directions.to_fly(design, moon, best.parking).map(action => ", {action.line()}")
  lines.push("To fly it: mission {moon.name}{actions.join("")}")
  if best.outcome is :short(missing, _) and stage_count <= remedy.max_stages {
    lines.push(advice(design, moon, missing))
  }

  lines.join("\n")
}

fn advice(design: Design, moon: Moon, missing: Int) -> Text {
  best = remedy.best(design, moon, missing)
    else return "Adding or removing one tank or engine wouldn't help."
  "After '{best.change.line()}': {phrase(best.outcome)}"
}

fn phrase(outcome: Outcome) -> Text {
  match outcome {
    :home(to_spare) => "home with {speed(to_spare)} to spare."
    :short(missing, _) => "{speed(missing)} short."
  }
}
