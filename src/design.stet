// A ship as it's stacked in the workshop.
import ./catalog { Part }
import ./refusal { Refusal }

pub const max_parts = 200  // This bounds a connection's memory. A moon ship takes about 20.

// The parts are listed from the ground up. The designer numbers their slots from 1.
pub type Design { pub readonly parts: List<Part> = [] } where parts.size <= max_parts

pub fn Design.new() -> Design { Design {} }

pub fn Design.mass(self) -> Int { @parts.sum(part => part.mass()) }

// One of the workshop's edits, whether the designer typed it or a plan is trying it.
pub type Change = add(List<Part>) | insert(slot: Int, parts: List<Part>) | remove(slot: Int) | clear

// What's typed for it.
pub fn Change.line(self) -> Text {
  match self {
    :add(parts) => "add {names(parts)}"
    :insert(slot, parts) => "insert {slot} {names(parts)}"
    :remove(slot) => "remove {slot}"
    :clear => "clear"
  }
}

fn names(parts: [Part]) -> Text { parts.map(part => part.name).join(" ") }

pub fn Design.apply(edit self, change: Change) {
  match change {
    :add(parts) => @add_on_top(parts)
    :insert(slot, parts) => @insert(slot, parts)
    :remove(slot) => @remove(slot)
    :clear => self = Design()
  }
}

// Puts the first new part in `slot` and the others above it, and moves the rest of the ship up.
pub fn Design.insert(edit self, slot: Int, parts: [Part]) {
  claim succeeds == (1 <= slot <= old @parts.size + 1 and old @parts.size + parts.size <= max_parts)
  claim if fails {
    self == old self
  } else {
    @parts == (old @parts)[..slot - 1] + parts + (old @parts)[slot - 1..]
  }

  if not (1 <= slot <= @parts.size + 1) { fail Refusal.no_such_slot(slot) }
  if @parts.size + parts.size > max_parts { fail Refusal.too_many_parts(max_parts) }
  @parts = @parts[..slot - 1] + parts + @parts[slot - 1..]
}

pub fn Design.add_on_top(edit self, parts: [Part]) { @insert(@parts.size + 1, parts) }

pub fn Design.remove(edit self, slot: Int) {
  claim succeeds == (1 <= slot <= old @parts.size)
  claim if fails {
    self == old self
  } else {
    @parts == (old @parts)[..slot - 1] + (old @parts)[slot..]
  }

  if not (1 <= slot <= @parts.size) { fail Refusal.no_such_slot(slot) }
  _ = @parts.remove(slot - 1)
}

// Returns the command that builds this ship in an empty workshop, or none if it has no parts.
pub fn Design.recipe(self) -> Text? {
  if @parts.is_empty() { return none }
  "add {names(@parts)}"
}
