// The rocket equation. Masses are whole kilograms, so that they add up exactly, and speeds are
// whole meters per second.

// The speed change that a ship of `mass` gets by burning `fuel`, rounded down.
pub fn speed_change(exhaust_speed: Int, mass: Int, fuel: Int) -> Size {
  require exhaust_speed > 0 and 0 <= fuel < mass

  mass_ratio = F64(mass) / F64(mass - fuel)
  (F64(exhaust_speed) * mass_ratio.ln()).floor().to_int(0) else panic("the ratio is at least 1")
}
