// Finds the one tank or engine to add or remove that most helps a ship that falls short.
import ./catalog { Part }
import ./design { Design }
import ./route { Moon }
import ./stage
import ./way { Outcome }

pub const max_stages = 12  // A plan doesn't look for an edit to a ship that has more.

pub type Edit = insert(slot: Int, part: Part) | remove(slot: Int)

// What's typed for it.
pub fn Edit.line(self) -> Text {
  match self {
    :insert(slot, part) => "insert {slot} {part.name}"
    :remove(slot) => "remove {slot}"
  }
}

fn Edit.slot(self) -> Int {
  match self {
    :insert(slot, _) | :remove(slot) => slot
  }
}

// The mass at launch is the edited ship's, and the outcome is that of its best way.
pub data Remedy { change: Edit, mass: Int, outcome: Outcome }

// The lowest is best.
fn Remedy.rank(self) -> (Int, Int, Int) { (@outcome.missing(), @mass, @change.slot()) }

// `missing` is how short the ship is now. Returns none if no edit leaves it less short.
pub fn best(design: Design, moon: Moon, missing: Int) -> Remedy? {
  // The edit is accepted, it helps, and the edited ship's best way has just that outcome.
  claim if succeeds and result is some(named) {
    named.outcome.missing() < missing and try_edit(design, moon, named.change) == named
  }

  // No edit that it tries helps more. If it names none, none helps.
  claim if succeeds {
    every change in edits_to_try(design) {
      if try_edit(design, moon, change) returns some(other) {
        other.outcome.missing() >= (result?.outcome.missing() else missing)
      }
    }
  }

  var best_so_far: Remedy? = none
  edits = edits_to_try(design)
  for index, change in edits {
    invariant if best_so_far is some(named) {
      named.outcome.missing() < missing
        and try_edit(design, moon, named.change) returns some(same)
        and same == named
    }

    invariant every earlier in edits[..index] {
      if try_edit(design, moon, earlier) returns some(other) {
        other.outcome.missing() >= (best_so_far?.outcome.missing() else missing)
      }
    }

    remedy = try_edit(design, moon, change) else continue
    if remedy.outcome.missing() >= missing { continue }
    if best_so_far is some(leader) and leader.rank() <= remedy.rank() { continue }
    best_so_far = remedy
  }

  best_so_far
}

fn edits_to_try(design: Design) -> List<Edit> {
  engines = Part.all.filter(part => part.kind is :engine)
  tanks = Part.all.filter(part => part.kind is :tank)
  var edits = List<Edit>(), bottom_slot = 1
  for stage in stage.split(design.parts) {
    for engine in engines { edits.push(:insert(bottom_slot, engine)) }
    if stage.parts.find_last_where(part => part.kind is :engine) is some(highest_engine) {
      for tank in tanks { edits.push(:insert(bottom_slot + highest_engine + 1, tank)) }
    }

    bottom_slot += stage.parts.size
  }

  for index, part in design.parts {
    if part.kind is :tank | :engine { edits.push(:remove(index + 1)) }
  }

  edits
}

// Returns none if the workshop would refuse the edit.
fn try_edit(design: Design, moon: Moon, change: Edit) -> Remedy? {
  claim if succeeds and result is some(tried) {
    tried.change == change
      and edited(design, change) is some(ship)
      and way.choose(ship, moon).best.outcome == tried.outcome
  }

  ship = try edited(design, change)
  Remedy { change, mass: ship.mass(), outcome: way.choose(ship, moon).best.outcome }
}

fn edited(design: Design, change: Edit) -> Design? {
  var ship = copy design
  match change {
    :insert(slot, part) => ship.insert(slot, [part]) catch _ { return none }
    :remove(slot) => ship.remove(slot) catch _ { return none }
  }

  ship
}
