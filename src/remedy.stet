// Finds the one tank or engine to add or remove that most helps a ship that falls short.
import ./catalog { Part }
import ./design { Change, Design }
import ./route { Moon }
import ./stage
import ./way { Outcome }

pub const max_stages = 12  // A plan doesn't look for a change to a ship that has more.

// The mass at launch is the changed ship's, and the outcome is that of its best way.
pub data Remedy { change: Change, mass: Int, outcome: Outcome }

// The lowest is best.
fn Remedy.rank(self) -> (Int, Int, Int) {
  match @change {
    :insert(slot, _) | :remove(slot) => (@outcome.missing(), @mass, slot)
    :add(_) | :clear => panic("a plan only tries inserting and removing")
  }
}

// `missing` is how short the ship is now. Returns none if no change leaves it less short.
pub fn best(design: Design, moon: Moon, missing: Int) -> Remedy? {
  // The change is accepted, it helps, and the changed ship's best way has just that outcome.
  claim if succeeds and result is some(named) {
    named.outcome.missing() < missing and try_change(design, moon, named.change) == named
  }

  // No change that it tries helps more. If it names none, none helps.
  claim if succeeds {
    every change in changes_to_try(design) {
      if try_change(design, moon, change) returns some(other) {
        other.outcome.missing() >= (result?.outcome.missing() else missing)
      }
    }
  }

  var best_so_far: Remedy? = none
  changes = changes_to_try(design)
  for index, change in changes {
    invariant if best_so_far is some(named) {
      named.outcome.missing() < missing
        and try_change(design, moon, named.change) returns some(same)
        and same == named
    }

    invariant every earlier in changes[..index] {
      if try_change(design, moon, earlier) returns some(other) {
        other.outcome.missing() >= (best_so_far?.outcome.missing() else missing)
      }
    }

    remedy = try_change(design, moon, change) else continue
    if remedy.outcome.missing() >= missing { continue }
    if best_so_far is some(leader) and leader.rank() <= remedy.rank() { continue }
    best_so_far = remedy
  }

  best_so_far
}

fn changes_to_try(design: Design) -> List<Change> {
  engines = Part.all.filter(part => part.kind is :engine)
  tanks = Part.all.filter(part => part.kind is :tank)
  var changes = List<Change>(), bottom_slot = 1
  for stage in stage.split(design.parts) {
    for engine in engines { changes.push(:insert(bottom_slot, [engine])) }
    if stage.parts.find_last_where(part => part.kind is :engine) is some(highest_engine) {
      for tank in tanks {
        changes.push(:insert(bottom_slot + highest_engine + 1, [tank]))
      }
    }

    bottom_slot += stage.parts.size
  }

  for index, part in design.parts {
    if part.kind is :tank | :engine { changes.push(:remove(index + 1)) }
  }

  changes
}

// Returns none if the workshop would refuse the change.
fn try_change(design: Design, moon: Moon, change: Change) -> Remedy? {
  claim if succeeds and result is some(tried) {
    tried.change == change
      and changed(design, change) is some(ship)
      and way.choose(ship, moon).best.outcome == tried.outcome
  }

  ship = try changed(design, change)
  Remedy { change, mass: ship.mass(), outcome: way.choose(ship, moon).best.outcome }
}

fn changed(design: Design, change: Change) -> Design? {
  var ship = copy design
  ship.apply(change) catch _ { return none }
  ship
}
