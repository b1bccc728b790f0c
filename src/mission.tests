import ./catalog { Part }

fn mission_with(parts: [Part], moon: Moon = :luma) -> Mission {
  var design = Design()
  design.add_on_top(parts)
  Mission(design, moon)
}

// Skips the flight there, so that a test needs only a small ship.
fn Mission.jump_to(edit self, position: Position) { @position = position }

test "a stage that runs dry leaves its maneuver unfinished" {
  var mission = mission_with([:heron, :barrel, :pod])
  expect mission.fly(:liftoff)
    == Burn { leg: :launch, stage: 0, fuel_used: 12_000, speed_change: 6_070 }
  expect mission.position == :underway(:launch, 3_330)
  expect mission.fly(:liftoff) fails :no_fuel(1)
  expect mission.fly(:transfer) fails :unfinished("liftoff from home")
  expect mission.mass_budget() == MassBudget { attached: 3_700, dropped: 0, burned: 12_000 }
}

test "a maneuver has to suit the place" {
  var mission = mission_with([:heron, :barrel, :pod])
  expect mission.fly(:land) fails :wrong_place("land", "on the ground at home")
  expect mission.fly(:transfer) fails :wrong_place("transfer", "on the ground at home")
  mission.jump_to(:after(:outbound))
  expect mission.fly(:liftoff) fails :wrong_place("liftoff", "in orbit around Luma")
}

test "a ship may turn back without landing, and landing at home ends the mission" {
  var mission = mission_with([:heron, :barrel, :pod])
  mission.jump_to(:after(:outbound))
  expect mission.fly(:transfer).leg == :inbound
  expect mission.fly_next().leg == :reentry
  expect mission.fly_next() fails :mission_over
  expect mission.fly(:liftoff) fails :mission_over
}

test "an engine doesn't draw fuel across a separator" {
  var tank_above = mission_with([:heron, :separator, :barrel, :pod])
  expect tank_above.fly(:liftoff) fails :no_fuel(1)

  var tank_below = mission_with([:barrel, :separator, :heron, :pod])
  expect tank_below.fly(:liftoff) fails :no_engine(1)

  var both = mission_with([:heron, :drum, :separator, :barrel, :pod])
  expect both.fly(:liftoff).fuel_used == 2_750
  expect both.stages.map(stage => stage.fuel) == [0, 12_000]
}

test "a liftoff goes by the weight on that world, and by the lowest stage's thrust alone" {
  var mission = mission_with([:wren, :drum, :separator, :heron, :pod])
  expect mission.fly(:liftoff) fails :too_heavy(1, 16_000, 57_486)
  mission.jump_to(:after(:descent))
  expect mission.fly(:liftoff).leg == :ascent

  var on_gorm = mission_with([:wren, :drum, :separator, :heron, :pod], :gorm)
  on_gorm.jump_to(:after(:descent))
  expect on_gorm.fly(:liftoff) fails :too_heavy(1, 16_000, 21_682)
}

test "thrust that only equals the weight isn't enough" {
  // On Pip, the moth's 25,000 N is the weight of 62,500 kg.
  var tie = mission_with([:moth, :silo, :pod, :separator], :pip)
  tie.jump_to(:after(:descent))
  expect tie.fly(:liftoff) fails :too_heavy(1, 25_000, 25_000)

  var lighter = mission_with([:moth, :silo, :pod], :pip)
  lighter.jump_to(:after(:descent))
  expect lighter.fly(:liftoff).speed_change == 450
}

test "a weak engine can't start a climb or land on a moon, but can do the rest" {
  for (position, is_allowed) in [
    (Position.underway(:launch, 6_267), false),
    (Position.underway(:launch, 6_266), true),
    (Position.after(:launch), true),
    (Position.after(:outbound), false),
    (Position.underway(:descent, 1), false),
    (Position.underway(:ascent, 1_234), false),
    (Position.underway(:ascent, 1_233), true),
    (Position.after(:ascent), true),
    (Position.after(:inbound), true),
  ] {
    var mission = mission_with([:wren, :barrel, :pod])
    mission.jump_to(position)
    if is_allowed {
      expect mission.fly_next().speed_change > 0
    } else {
      expect mission.fly_next() fails :too_heavy(_, _, _)
    }
  }
}

test "the next stage finishes a maneuver, without the weight of the one that was dropped" {
  var mission = mission_with([:heron, :barrel, :separator, :finch, :drum, :pod])
  expect mission.fly(:liftoff).speed_change == 4174
  expect mission.drop() == 0
  expect mission.fly(:liftoff)
    == Burn { leg: :launch, stage: 1, fuel_used: 2_750, speed_change: 3_477 }
  expect mission.mass_budget() == MassBudget { attached: 1_400, dropped: 2_900, burned: 14_750 }
}

test "the last cabin can't be dropped" {
  var mission = mission_with([:pod, :separator, :capsule, :separator, :drum])
  expect mission.drop() == 0
  expect mission.drop() fails :no_cabin
}
