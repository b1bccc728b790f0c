import ./catalog { Part }

fn mission_with(parts: [Part], moon: Moon = :luma) -> Mission {
  var design = Design()
  design.add_on_top(parts)
  Mission(design, moon)
}

// Flies on along the round trip by burns that take no fuel, so that a test needs only a small ship.
fn Mission.jump_to(edit self, position: Position) {
  while @position != position {
    (leg, to_go) = @position.next_leg(@moon) else panic("the position is ahead of the ship")
    left = if position is :underway(last_leg, rest) and last_leg == leg { rest } else { 0 }
    @burns.push(Burn { leg, stage: 0, fuel_used: 0, speed_change: to_go - left })
    @position = if left > 0 { position } else { :after(leg) }
  }
}

test "a stage that runs dry leaves its maneuver unfinished" {
  var mission = mission_with([:heron, :barrel, :pod])
  expect mission.fly(:liftoff)
    == Burn { leg: :launch, stage: 0, fuel_used: 12_000, speed_change: 6_070 }
  expect mission.position == :underway(:launch, 3_330)
  expect mission.fly(:liftoff) fails :no_fuel(1)
  expect mission.fly(:transfer) fails :unfinished("liftoff from home")
  expect mission.mass_budget()
    == MassBudget { attached: 3_700, parked: 0, dropped: 0, burned: 12_000 }
}

test "a stage that ends 1 m/s short doesn't finish the maneuver" {
  for (to_go, end) in [(6_070, Position.after(:launch)), (6_071, Position.underway(:launch, 1))] {
    var mission = mission_with([:heron, :barrel, :pod])
    mission.jump_to(:underway(:launch, to_go))
    expect mission.fly(:liftoff).speed_change == 6_070
    expect mission.position == end
  }
}

test "a maneuver has to suit the place" {
  var mission = mission_with([:heron, :barrel, :pod])
  expect mission.fly(:land) fails :wrong_place("land", "on the ground at home")
  expect mission.fly(:transfer) fails :wrong_place("transfer", "on the ground at home")
  mission.jump_to(:after(:outbound))
  expect mission.fly(:liftoff) fails :wrong_place("liftoff", "in orbit around Luma")
}

test "a ship may turn back without landing, and landing at home ends the mission" {
  var mission = mission_with([:heron, :barrel, :pod])
  mission.jump_to(:after(:outbound))
  expect mission.fly(:transfer).leg == :inbound
  expect mission.fly_next().leg == :reentry
  expect mission.fly_next() fails :mission_over
  expect mission.fly(:liftoff) fails :mission_over
}

test "an engine doesn't draw fuel across a separator" {
  var tank_above = mission_with([:heron, :separator, :barrel, :pod])
  expect tank_above.fly(:liftoff) fails :no_fuel(1)

  var tank_below = mission_with([:barrel, :separator, :heron, :pod])
  expect tank_below.fly(:liftoff) fails :no_engine(1)

  var both = mission_with([:heron, :drum, :separator, :barrel, :pod])
  expect both.fly(:liftoff).fuel_used == 2_750
  expect both.stages.map(stage => stage.fuel) == [0, 12_000]
}

test "a liftoff goes by the weight on that world, and by the lowest stage's thrust alone" {
  var mission = mission_with([:wren, :drum, :separator, :heron, :pod])
  expect mission.fly(:liftoff) fails :too_heavy(1, 16_000, 57_486)
  mission.jump_to(:after(:descent))
  expect mission.fly(:liftoff).leg == :ascent

  var on_gorm = mission_with([:wren, :drum, :separator, :heron, :pod], :gorm)
  on_gorm.jump_to(:after(:descent))
  expect on_gorm.fly(:liftoff) fails :too_heavy(1, 16_000, 21_682)
}

test "thrust that only equals the weight isn't enough" {
  // On Pip, the moth's 25,000 N is the weight of 62,500 kg.
  var tie = mission_with([:moth, :silo, :pod, :separator], :pip)
  tie.jump_to(:after(:descent))
  expect tie.fly(:liftoff) fails :too_heavy(1, 25_000, 25_000)

  var lighter = mission_with([:moth, :silo, :pod], :pip)
  lighter.jump_to(:after(:descent))
  expect lighter.fly(:liftoff).speed_change == 450
}

test "a weak engine can't start a climb or land on a moon, but can do the rest" {
  for (position, is_allowed) in [
    (Position.underway(:launch, 6_267), false),
    (Position.underway(:launch, 6_266), true),
    (Position.after(:launch), true),
    (Position.after(:outbound), false),
    (Position.underway(:descent, 1), false),
    (Position.underway(:ascent, 1_234), false),
    (Position.underway(:ascent, 1_233), true),
    (Position.after(:ascent), true),
    (Position.after(:inbound), true),
  ] {
    var mission = mission_with([:wren, :barrel, :pod])
    mission.jump_to(position)
    if is_allowed {
      expect mission.fly_next().speed_change > 0
    } else {
      expect mission.fly_next() fails :too_heavy(_, _, _)
    }
  }
}

test "the first third of a liftoff ends at exactly a third" {
  // The liftoff from Gorm takes 3,600 m/s.
  var mission = mission_with([:wren, :barrel, :pod], :gorm)
  mission.jump_to(:underway(:ascent, 2_401))
  expect mission.fly_next() fails :too_heavy(_, _, _)
  mission.jump_to(:underway(:ascent, 2_400))
  expect mission.fly_next().speed_change == 2_400
}

test "the next stage finishes a maneuver, without the weight of the one that was dropped" {
  var mission = mission_with([:heron, :barrel, :separator, :finch, :drum, :pod])
  expect mission.fly(:liftoff).speed_change == 4174
  expect mission.drop() == 0
  expect mission.fly(:liftoff)
    == Burn { leg: :launch, stage: 1, fuel_used: 2_750, speed_change: 3_477 }
  expect mission.mass_budget()
    == MassBudget { attached: 1_400, parked: 0, dropped: 2_900, burned: 14_750 }
}

test "the last cabin can't be dropped" {
  var mission = mission_with([:pod, :separator, :capsule, :separator, :drum])
  expect mission.drop() == 0
  expect mission.drop() fails :no_cabin
}

test "a lander is left in orbit, and can only be rejoined there" {
  var mission = mission_with([:heron, :barrel, :capsule, :separator, :wren, :flask, :pod])
  mission.jump_to(:after(:outbound))
  mission.park(:above, 1)
  expect mission.mass_budget()
    == MassBudget { attached: 18_900, parked: 1_560, dropped: 0, burned: 0 }

  _ = mission.fly(:land)
  expect mission.dock() fails :nothing_parked("on Luma")
  _ = mission.fly(:liftoff)
  mission.dock()
  expect mission.stages.all(stage => stage.is_attached())
  expect mission.stages[1].fuel == 540
  expect mission.dock() fails :nothing_parked("in orbit around Luma")
}

test "a lander flies without its mother ship's weight or fuel, and goes back on top of it" {
  var mission = mission_with([:heron, :barrel, :capsule, :separator, :wren, :drum, :pod])
  mission.jump_to(:after(:outbound))
  mission.park(:below, 2)

  // 3,960 (1 - exp(-1,900 / 3,100)) is 1,814.6.
  expect mission.fly(:land)
    == Burn { leg: :descent, stage: 1, fuel_used: 1_815, speed_change: 1_900 }
  expect mission.fly(:liftoff).speed_change < 1_850
  expect mission.dock() fails :unfinished("liftoff from Luma")
  expect mission.drop() fails :no_cabin

  mission.jump_to(:after(:ascent))
  mission.dock()
  expect mission.fly(:transfer).stage == 0
}

test "parking needs something to leave, a cabin to fly on with, and a finished maneuver" {
  var mission =
    mission_with([:drum, :separator, :heron, :drum, :separator, :pod, :separator, :drum])
  _ = mission.drop()
  for number in [0, 1, 5] { expect mission.park(:above, number) fails :not_attached(_) }
  expect mission.park(:below, 2) fails :nothing_to_park("below", 2)
  expect mission.park(:above, 4) fails :nothing_to_park("above", 4)
  expect mission.park(:above, 2) fails :no_cabin
  expect mission.park(:below, 4) fails :no_cabin

  _ = mission.fly(:liftoff)
  expect mission.park(:below, 3) fails :unfinished("liftoff from home")
}

test "docking doesn't bring back a stage that was dropped, or one that's parked somewhere else" {
  var mission = mission_with([:drum, :separator, :drum, :separator, :pod, :separator, :drum])
  _ = mission.drop()
  mission.park(:above, 3)
  mission.jump_to(:after(:launch))
  mission.park(:below, 3)
  mission.dock()
  expect mission.stages.map(stage => stage.whereabouts)
    == [:dropped, :attached, :attached, :parked(:home)]
}

test "parking leaves alone a stage that was dropped, or that's parked somewhere else" {
  var mission = mission_with([:drum, :separator, :drum, :separator, :drum, :separator, :pod])
  _ = mission.drop()
  mission.park(:below, 3)
  mission.jump_to(:after(:launch))
  mission.park(:below, 4)
  expect mission.stages.map(stage => stage.whereabouts)
    == [:dropped, :parked(:home), :parked(:home_orbit), :attached]
}
