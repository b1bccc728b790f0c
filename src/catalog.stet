// The made-up parts that a ship is stacked from.

pub type Kind = cabin | tank | engine | separator

// Masses are in kilograms, thrust is in newtons, and exhaust speed is in meters per second.
pub table Part | kind: Kind | dry_mass: Int | fuel: Int | thrust: Int | exhaust_speed: Int
    | note: Str {
  pod       | :cabin     | 900    | 0       | 0         | 0     | "one seat, knees up"
  capsule   | :cabin     | 4_000  | 0       | 0         | 0     | "three seats and a window"
  habitat   | :cabin     | 12_000 | 0       | 0         | 0     | "six bunks and a kitchen"
  flask     | :tank      | 60     | 540     | 0         | 0     | "fits in a closet"
  drum      | :tank      | 250    | 2_750   | 0         | 0     | "fits in a van"
  barrel    | :tank      | 1_000  | 12_000  | 0         | 0     | "fills a garage"
  silo      | :tank      | 4_000  | 56_000  | 0         | 0     | "taller than a house"
  tower     | :tank      | 15_000 | 235_000 | 0         | 0     | "seen from the next town"
  wren      | :engine    | 60     | 0       | 16_000    | 3_100 | "for small landers"
  finch     | :engine    | 250    | 0       | 90_000    | 3_200 | "for heavy landers"
  moth      | :engine    | 1_500  | 0       | 25_000    | 8_000 | "sips fuel, lifts little"
  heron     | :engine    | 1_800  | 0       | 600_000   | 4_200 | "for upper stages"
  condor    | :engine    | 3_500  | 0       | 2_400_000 | 3_000 | "for first stages"
  roc       | :engine    | 9_000  | 0       | 7_500_000 | 2_900 | "breaks windows"
  separator | :separator | 100    | 0       | 0         | 0     | "ends a stage"
}

// Every part weighs something. Only tanks hold fuel, and only engines push.
claim every part: Part {
  part.dry_mass > 0
    and (if part.kind is :tank { part.fuel > 0 } else { part.fuel == 0 })
    and (if part.kind is :engine {
      part.thrust > 0 and part.exhaust_speed > 0
    } else {
      part.thrust == 0
    })
}

// A part's mass with its tank full.
pub fn Part.mass(self) -> Int { @dry_mass + @fuel }

// In this many seconds, every engine burns a whole number of kilograms.
pub const trial_seconds = shortest_whole_trial()

fn shortest_whole_trial() -> Int {
  var seconds = 1
  for engine in Part.all.filter(part => part.kind is :engine) {
    seconds *= engine.exhaust_speed / engine.exhaust_speed.gcd(engine.thrust * seconds)
  }

  seconds
}

// The kilograms that a part burns in `trial_seconds`.
pub fn Part.trial_fuel(self) -> Int {
  // Nothing is rounded: its exhaust carries off just the momentum that its thrust gives.
  claim result * @exhaust_speed == @thrust * trial_seconds
  claim if @kind is :engine { result > 0 } else { result == 0 }

  if @kind is :engine { @thrust * trial_seconds / @exhaust_speed } else { 0 }
}
