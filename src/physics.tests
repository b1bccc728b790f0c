fn exactly(meters_per_second: Int) -> ExhaustSpeed {
  ExhaustSpeed { impulse: meters_per_second, fuel: 1 }
}

// These were worked out on a calculator: 3,000 ln 2 is 2,079.4, and 4,200 ln 10 is 9,670.9.
expect speed_change(exactly(3_000), 10_000, 5_000) == 2_079
expect speed_change(exactly(4_200), 50_000_000, 45_000_000) == 9_670
expect speed_change(exactly(3_000), 10_000, 0) == 0
expect speed_change(exactly(8_000), 50_000_000, 1) == 0

// To 60 digits, each of these is less than 1e-12 m/s short of a whole number, which floats gave.
expect speed_change(exactly(3_000), 23_997_952, 8_177_527) == 1_249
expect speed_change(exactly(4_200), 10_706_483, 972_615) == 399
expect speed_change(exactly(8_000), 49_172_661, 32_906_486) == 8_849

expect weight(1_000, 981) == 9_810

test "a burn stops when it has given enough, or when the tank is dry" {
  // 10,000 (1 - exp(-1,000 / 3,000)) is 2,834.7.
  expect burn(exactly(3_000), 10_000, 5_000, 1_000)
    == BurnResult { fuel_used: 2_835, speed_change: 1_000 }
  expect burn(exactly(3_000), 10_000, 2_835, 1_000)
    == BurnResult { fuel_used: 2_835, speed_change: 1_000 }
  expect burn(exactly(3_000), 10_000, 2_834, 1_000)
    == BurnResult { fuel_used: 2_834, speed_change: 999 }
  expect burn(exactly(8_000), 1_000, 500, 1) == BurnResult { fuel_used: 1, speed_change: 1 }
}

type EngineSpeed = Int where 2_900 <= it <= 8_000
type Mass = Int where 1 <= it <= 25_000_000
type Wanted = Int where 1 <= it <= 9_400

test "a burn agrees with the rocket equation, solved for the fuel" (
  exhaust_speed: EngineSpeed,
  dry_mass: Mass,
  fuel: Mass,
  wanted: Wanted,
) {
  mass = dry_mass + fuel
  with_margin = F64(wanted) + 1e-9
  needed = F64(mass) * (1.0 - (-with_margin / F64(exhaust_speed)).exp())
  burned = burn(exactly(exhaust_speed), mass, fuel, wanted)
  expect F64(burned.fuel_used) == min(needed.ceil(), F64(fuel))
  expect (burned.speed_change == wanted) == (needed <= F64(fuel))
}
