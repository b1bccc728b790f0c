// Draws the random ships, and the lines that are typed to them.
import random
import ./catalog { Part }
import ./model/mission { Model }

// A ship that can reach a moon, with a few parts thrown in anywhere.
pub fn random_ship(edit rng: random.Rng) -> List<Part> {
  var parts: List<Part> = [:roc, :roc, :tower, :tower, :tower, :separator]
  parts.extend([:heron, :heron, :heron, :silo, :silo, :silo, :separator])
  parts.extend([:heron, :barrel, :barrel, :pod, :separator, :wren, :drum, :separator])
  parts.extend([:wren, :flask, :pod])
  for _ in 0..rng.below(5) {
    parts.insert(rng.below(parts.size + 1), Part.all[rng.below(Part.all.size)])
  }

  parts
}

// Two stages that can get to a moon, under a few that may be tugs, landers, cabins or dead weight.
pub fn random_expedition(edit rng: random.Rng) -> List<Part> {
  engines: List<List<Part>> = [[], [:wren], [:wren], [:finch], [:moth], [:moth, :wren]]
  tanks: List<List<Part>> = [[], [:flask], [:flask], [:drum], [:drum], [:barrel]]
  cabins: List<List<Part>> = [[], [], [:pod], [:capsule]]
  var parts: List<Part> = [:roc, :roc, :tower, :tower, :tower, :separator]
  parts.extend([:heron, :heron, [Part.tower, :silo][rng.below(2)]])
  for _ in 0..=rng.below(4) {
    parts.push(:separator)
    for choices in [engines, tanks, cabins] { parts.extend(choices[rng.below(choices.size)]) }
  }

  parts.insert(9 + rng.below(parts.size - 8), :pod)
  parts
}

// A stage with fuel is seldom dropped, or few missions would get anywhere.
pub fn random_line(edit rng: random.Rng, model: Model) -> Text {
  ship = model.ship()
  is_dry = ship.all(piece => piece.stage != ship[0].stage or piece.fuel == 0)
  match rng.below(40) {
    0 => "drop"
    1 => "add drum"
    2..=4 => "park above {rng.below(8)}"
    5..=7 => "park below {rng.below(8)}"
    8..=19 => "dock"
    else => if is_dry { "drop" } else { ["liftoff", "transfer", "land", "burn"][rng.below(4)] }
  }
}

// Most steps that the rules refuse are left out, or few lists would be accepted. Returns the steps,
// and where they lead if the rules refuse none.
pub fn random_list(edit rng: random.Rng, model: Model) -> (List<Text>, Model?) {
  size = 2 + rng.below(5)
  var steps = List<Text>(), end = copy model, is_refused = false
  while steps.size < size {
    line = random_line(edit rng, end)
    if line.starts_with("add") { continue }
    if not end.accepts(line) {
      if rng.below(20) > 0 { continue }
      is_refused = true
    }

    steps.push(line)
  }

  (steps, if is_refused { none } else { end })
}
