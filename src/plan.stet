// The workshop's plan for a trip: how far the design gets.
import ./debrief
import ./design { Design }
import ./route { Moon }
import ./units { speed }
import ./way { Outcome }

pub fn page(design: Design, moon: Moon) -> Text {
  outcome = way.parking_nothing(design, moon)
  var lines: List<Text> = ["Parking nothing: {phrase(outcome)}"]
  if outcome is :short(_, shortfall) { lines.push(debrief.explanation(shortfall, moon)) }
  lines.join("\n")
}

fn phrase(outcome: Outcome) -> Text {
  match outcome {
    :home(to_spare) => "home with {speed(to_spare)} to spare."
    :short(missing, _) => "{speed(missing)} short."
  }
}
