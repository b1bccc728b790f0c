// A stage is the parts between two separators. Its engines burn together, and share its tanks.
import ./catalog { Part }
import ./physics { ExhaustSpeed }
import ./route { Place }

pub type Whereabouts = attached | parked(Place) | dropped

pub type Stage {
  pub readonly parts: List<Part>,
  pub readonly fuel: Int,
  pub whereabouts: Whereabouts = :attached,
}
  // No separator lies between two parts of a stage. The one on top falls away with it.
  claim every index in 0..@parts.size - 1 { @parts[index].kind is not :separator }
  // Its fuel is all in its own tanks.
  claim 0 <= @fuel <= @parts.sum(part => part.fuel)

// Cuts a stack above each separator, and fills the tanks. The lowest stage comes first.
pub fn split(parts: [Part]) -> List<Stage> {
  claim result.flat_map(stage => stage.parts) == parts
  claim result.sum(stage => stage.exact_mass()) == parts.sum(part => part.mass())
  claim every stage in result {
    stage.fuel == stage.parts.sum(part => part.fuel) and stage.is_attached()
  }

  claim every index in 0..result.size - 1 { result[index].parts.last() == :separator }

  var stages = List<Stage>(), current = List<Part>()
  for index, part in parts {
    invariant stages.flat_map(stage => stage.parts) + current == parts[..index]
    invariant stages.sum(stage => stage.exact_mass()) + current.sum(each_part => each_part.mass())
      == parts[..index].sum(each_part => each_part.mass())

    current.push(part)
    if part.kind is :separator {
      stages.push(full_stage(current))
      current = []
    }
  }

  if not current.is_empty() { stages.push(full_stage(current)) }
  stages
}

fn full_stage(parts: [Part]) -> Stage {
  proved require every index in 0..parts.size - 1 { parts[index].kind is not :separator }
  claim result.exact_mass() == parts.sum(part => part.mass())

  Stage { parts, fuel: parts.sum(part => part.fuel) }
}

pub fn Stage.is_attached(self) -> Bool { @whereabouts is :attached }

// Whether it's attached to a ship at this place, or could be docked with there.
pub fn Stage.is_within_reach(self, place: Place?) -> Bool {
  @is_attached() or (@whereabouts is :parked(parked_at) and parked_at == place)
}

// The mass for claims, in which a sum can't overflow.
pub spec fn Stage.exact_mass(self) -> Int { @parts.sum(part => part.dry_mass) + @fuel }

pub fn Stage.mass(self) -> Int {
  claim result == @exact_mass()

  @parts.sum(part => part.dry_mass) + @fuel
}

pub fn Stage.thrust(self) -> Int { @parts.sum(part => part.thrust) }

pub fn Stage.can_fire(self) -> Bool { @fuel > 0 and @thrust() > 0 }

pub fn Stage.has_engine(self) -> Bool { @parts.any(part => part.kind is :engine) }

pub fn Stage.has_cabin(self) -> Bool { @parts.any(part => part.kind is :cabin) }

// The exhaust speed of all the engines together, which is their thrust divided by the fuel that
// they use each second. It's none if the stage has no engine.
pub fn Stage.exhaust_speed(self) -> ExhaustSpeed? {
  claim (result is not none) == @parts.any(part => part.kind is :engine)
  claim if result is some(speed) {
    speed.impulse == @parts.sum(part => part.thrust) * catalog.trial_seconds
      and speed.fuel == @parts.sum(part => part.trial_fuel())
  }

  if not @has_engine() { return none }
  ExhaustSpeed {
    impulse: @thrust() * catalog.trial_seconds,
    fuel: @parts.sum(part => part.trial_fuel()),
  }
}

// Mixing engines never beats the best of them.
pub proof fn mixing_gains_nothing(stage: Stage, best: Int) {
  require every part in stage.parts { part.exhaust_speed <= best }
  claim if stage.exhaust_speed() is some(speed) { speed.impulse <= best * speed.fuel }

  // It holds of each part, and so of their sum.
  sum_le(stage.parts, part => part.thrust * catalog.trial_seconds, part => best * part.trial_fuel())
}

pub fn Stage.draw_fuel(edit self, amount: Int) {
  require 0 <= amount <= @fuel

  @fuel -= amount
}
