// The ways to fly a design that a plan tries, and how each of them ends.
import ./design { Design }
import ./forecast { Shortfall }
import ./mission { Mission }
import ./physics
import ./route { Moon }

// Both figures are in m/s. `missing` is what the rest of the trip takes.
pub type Outcome = home(to_spare: Int) | short(missing: Int, shortfall: Shortfall)

pub fn parking_nothing(design: Design, moon: Moon) -> Outcome {
  var mission = Mission(design, moon)
  shortfall = forecast.fly_home(edit mission) else return :home(speed_to_spare(mission))
  :short(shortfall.to_get_home(moon), shortfall)
}

// What the ship could still get by burning each stage dry and dropping it, whatever the thrust.
// The crew's last stage can't be dropped, so any above it are only carried.
fn speed_to_spare(mission: Mission) -> Int {
  last = mission.stages.find_last_where(stage => stage.is_attached() and stage.has_cabin())
    else panic("the crew's stage is attached")
  var mass = mission.mass_budget().attached, total = 0
  for stage in mission.stages[..last + 1] {
    if not stage.is_attached() { continue }
    if stage.exhaust_speed() is some(exhaust_speed) {
      total += physics.speed_change(exhaust_speed, mass, stage.fuel)
    }

    mass -= stage.mass()
  }

  total
}
