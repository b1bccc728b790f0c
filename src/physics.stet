// The rocket equation. Masses are whole kilograms, so that they add up exactly, and speeds are
// whole meters per second.

// The newton seconds that engines give for some kilograms of fuel. It's kept as a fraction, since
// that of mixed engines isn't a whole number of m/s.
pub data ExhaustSpeed { impulse: Int, fuel: Int } where impulse > 0 and fuel > 0

// Floats may put a speed change just over a whole number that it's really just under. They're off
// by less than 1e-10 m/s for any ship, so this much is taken off before it's rounded down.
const rounding_margin = 1e-9

// The speed change that a ship of `mass` gets by burning `fuel`, rounded down.
pub fn speed_change(exhaust_speed: ExhaustSpeed, mass: Int, fuel: Int) -> Size {
  require 0 <= fuel < mass

  mass_ratio = F64(mass) / F64(mass - fuel)
  meters_per_second = F64(exhaust_speed.impulse) / F64(exhaust_speed.fuel)
  speed = max(meters_per_second * mass_ratio.ln() - rounding_margin, 0.0)
  speed.floor().to_int(0) else panic("the logarithm of a ratio of Ints is small")
}

pub data BurnResult { fuel_used: Int, speed_change: Int }

// Burns the least fuel that gives the speed change that's wanted, or all of it if that isn't
// enough.
pub fn burn(exhaust_speed: ExhaustSpeed, mass: Int, fuel: Int, wanted: Int) -> BurnResult {
  require 0 < fuel < mass and wanted > 0
  claim 0 < result.fuel_used <= fuel
  claim result.speed_change == min(wanted, speed_change(exhaust_speed, mass, result.fuel_used))
  claim if result.speed_change < wanted { result.fuel_used == fuel }

  // A kilogram less wouldn't have been enough.
  claim result.fuel_used == 1
    or result.speed_change < wanted
    or speed_change(exhaust_speed, mass, result.fuel_used - 1) < wanted

  available = speed_change(exhaust_speed, mass, fuel)
  if available < wanted {
    return BurnResult { fuel_used: fuel, speed_change: available }
  }

  // Solving the equation for the fuel would round differently, and could ask for a kilogram more
  // than a tank that's just big enough holds. A search can't disagree with `speed_change`.
  var too_little = 0, enough = fuel
  while enough - too_little > 1 {
    // The answer is above `too_little`, and no more than `enough`.
    invariant speed_change(exhaust_speed, mass, enough) >= wanted

    // No fuel at all is too little, though that's never worked out.
    invariant too_little == 0 or speed_change(exhaust_speed, mass, too_little) < wanted

    middle = too_little + (enough - too_little) / 2
    if speed_change(exhaust_speed, mass, middle) >= wanted {
      enough = middle
    } else {
      too_little = middle
    }
  }

  BurnResult { fuel_used: enough, speed_change: wanted }
}

// The weight of `mass` in newtons, rounded down. Gravity is in centimeters per second squared.
pub fn weight(mass: Int, gravity: Int) -> Int { mass * gravity / 100 }
