// One flight of a design. Other modules can't write its fields, and each method makes its own
// checks before it changes anything.
import ./design { Design }
import ./refusal { Refusal }
import ./route { Moon }
import ./stage { Stage }

pub type Mission {
  pub readonly moon: Moon,
  pub readonly launch_mass: Int,
  pub readonly stages: List<Stage>,  // From the ground up. The designer numbers them from 1.
}

pub fn Mission.new(design: Design, moon: Moon) -> Mission {
  claim succeeds == design.parts.any(part => part.kind is :cabin)
  claim if succeeds { result.launch_mass == design.parts.sum(part => part.mass()) }
  claim if succeeds { result.stages.flat_map(stage => stage.parts) == design.parts }

  if not design.parts.any(part => part.kind is :cabin) { fail Refusal.no_cabin }
  Mission { moon, launch_mass: design.mass(), stages: stage.split(design.parts) }
}
