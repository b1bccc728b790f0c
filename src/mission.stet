// One flight of a design. Other modules can't write its fields, and each method makes its own
// checks before it changes anything.
import ./design { Design }
import ./physics
import ./refusal { Refusal }
import ./route { Leg, Maneuver, Moon, Position }
import ./stage { Stage }

// One firing of one stage. `stage` is an index into the mission's stages.
pub data Burn { leg: Leg, stage: Size, fuel_used: Int, speed_change: Int }

pub type Mission {
  pub readonly moon: Moon,
  pub readonly launch_mass: Int,
  pub readonly stages: List<Stage>,  // From the ground up. The designer numbers them from 1.
  pub readonly position: Position = :on_pad,
  pub readonly burns: List<Burn> = [],
}
  // **Mass.** None appears or vanishes.
  claim @stages.sum(stage => stage.exact_mass()) + @burns.sum(burn => burn.fuel_used)
    == @launch_mass
  // **Fuel.** All that's missing from a stage's tanks was burned by that stage's own engines.
  claim every index, stage in @stages {
    stage.fuel + @burns.sum(burn => if burn.stage == index { burn.fuel_used } else { 0 })
      == stage.parts.sum(part => part.fuel)
  }

pub fn Mission.new(design: Design, moon: Moon) -> Mission {
  claim succeeds == design.parts.any(part => part.kind is :cabin)
  claim if succeeds { result.launch_mass == design.parts.sum(part => part.mass()) }
  claim if succeeds { result.stages.flat_map(stage => stage.parts) == design.parts }

  if not design.parts.any(part => part.kind is :cabin) { fail Refusal.no_cabin }
  Mission { moon, launch_mass: design.mass(), stages: stage.split(design.parts) }
}

pub fn Mission.attached_mass(self) -> Int { @stages.sum(stage => stage.mass()) }

pub fn Mission.burned_mass(self) -> Int { @burns.sum(burn => burn.fuel_used) }

// Starts a maneuver, or carries on with it. If the stage runs dry first, it's left unfinished.
pub fn Mission.fly(edit self, maneuver: Maneuver) -> Burn {
  claim if fails { self == old self }

  (leg, to_go) = @position.leg_for(maneuver, @moon)
  index = 0
  stage = @stages[index]
  mass = @attached_mass()
  exhaust_speed = stage.exhaust_speed() else fail Refusal.no_engine(index + 1)
  if stage.fuel == 0 { fail Refusal.no_fuel(index + 1) }
  if leg.gravity_to_overcome(@moon, to_go) is some(gravity) {
    weight = physics.weight(mass, gravity)
    if stage.thrust() <= weight { fail Refusal.too_heavy(index + 1, stage.thrust(), weight) }
  }

  physics.Outcome { fuel_used, speed_change } = physics.burn(exhaust_speed, mass, stage.fuel, to_go)
  burn = Burn { leg, stage: index, fuel_used, speed_change }
  @stages[index].draw_fuel(fuel_used)
  @burns.push(burn)
  @position = if speed_change < to_go { :underway(leg, to_go - speed_change) } else { :after(leg) }
  burn
}

// Flies the next maneuver of the round trip, or the one that's unfinished.
pub fn Mission.fly_next(edit self) -> Burn {
  (leg, _) = @position.next_leg(@moon) else fail Refusal.mission_over
  @fly(leg.maneuver)
}
