// A stage is the parts between two separators. Its engines burn together, and share its tanks.
import ./catalog { Part }
import ./route { Place }

pub type Whereabouts = attached | parked(Place) | dropped

pub type Stage {
  pub readonly parts: List<Part>,
  pub readonly fuel: Int,
  pub whereabouts: Whereabouts = :attached,
}
  // No separator lies between two parts of a stage. The one on top falls away with it.
  claim every index in 0..@parts.size - 1 { @parts[index].kind is not :separator }
  // Its fuel is all in its own tanks.
  claim 0 <= @fuel <= @parts.sum(part => part.fuel)

// Cuts a stack above each separator, and fills the tanks. The lowest stage comes first.
pub fn split(parts: [Part]) -> List<Stage> {
  claim result.flat_map(stage => stage.parts) == parts
  claim result.sum(stage => stage.exact_mass()) == parts.sum(part => part.mass())
  claim every stage in result {
    stage.fuel == stage.parts.sum(part => part.fuel) and stage.is_attached()
  }

  claim every index in 0..result.size - 1 { result[index].parts.last() == :separator }

  var stages = List<Stage>(), current = List<Part>()
  for index, part in parts {
    invariant stages.flat_map(stage => stage.parts) + current == parts[..index]
    invariant stages.sum(stage => stage.exact_mass()) + current.sum(each_part => each_part.mass())
      == parts[..index].sum(each_part => each_part.mass())

    current.push(part)
    if part.kind is :separator {
      stages.push(full_stage(current))
      current = []
    }
  }

  if not current.is_empty() { stages.push(full_stage(current)) }
  stages
}

fn full_stage(parts: [Part]) -> Stage {
  proved require every index in 0..parts.size - 1 { parts[index].kind is not :separator }
  claim result.exact_mass() == parts.sum(part => part.mass())

  Stage { parts, fuel: parts.sum(part => part.fuel) }
}

pub fn Stage.is_attached(self) -> Bool { @whereabouts is :attached }

// The mass for claims, in which a sum can't overflow.
pub spec fn Stage.exact_mass(self) -> Int { @parts.sum(part => part.dry_mass) + @fuel }

pub fn Stage.mass(self) -> Int {
  claim result == @exact_mass()

  @parts.sum(part => part.dry_mass) + @fuel
}

pub fn Stage.thrust(self) -> Int { @parts.sum(part => part.thrust) }

pub fn Stage.can_fire(self) -> Bool { @fuel > 0 and @thrust() > 0 }

pub fn Stage.has_cabin(self) -> Bool { @parts.any(part => part.kind is :cabin) }

// The exhaust speed of all the engines together, which is their thrust divided by the fuel that
// they use each second, to the nearest m/s. It's none if the stage has no engine.
pub fn Stage.exhaust_speed(self) -> Int? {
  engines = @parts.filter(part => part.kind is :engine)
  if engines.is_empty() { return none }
  flow = engines.sum(engine => F64(engine.thrust) / F64(engine.exhaust_speed))
  (F64(@thrust()) / flow).round().to_int(1) else panic("it lies between the engines' own speeds")
}

pub fn Stage.draw_fuel(edit self, amount: Int) {
  require 0 <= amount <= @fuel

  @fuel -= amount
}
