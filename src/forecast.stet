// Finds where a mission will fall short, by having the autopilot fly a copy of it for each choice
// of where to dock.
import ./autopilot
import ./mission { Mission }
import ./route { Leg, Position }
import ./shortfall { Shortfall }
import ./stage { Stage }

// A choice of dockings lists the legs that the ship docks before. What's parked may be the ride
// home, or dead weight, so each choice is tried.
const all_docking_choices: List<List<Leg>> = choices_of_legs()

claim every launch: Bool, outbound: Bool, descent: Bool, ascent: Bool, inbound: Bool, reentry: Bool {
  any dockings in all_docking_choices {
    Leg.all.map(leg => dockings.has(leg)) == [launch, outbound, descent, ascent, inbound, reentry]
  }
}

fn choices_of_legs() -> List<List<Leg>> {
  var choices: List<List<Leg>> = [[]]
  for leg in reverse Leg.all { choices += choices.map(later => [leg] + later) }
  choices
}

// The choices that only dock where something is parked.
fn docking_choices(mission: Mission) -> List<List<Leg>> {
  all_docking_choices.filter(dockings => dockings.all(leg => mission.has_parked_at(leg.from)))
}

// Returns none if the ship is home, or can get there.
pub fn least_shortfall(mission: Mission) -> Shortfall? {
  claim terminates
  claim succeeds

  // It only promises a way home if a copy of the ship has flown it, by the mission's own rules.
  claim if succeeds and result is none {
    any dockings in docking_choices(mission) { rehearse(mission, dockings).end is :after(:reentry) }
  }

  // That way includes a landing on the moon, unless the ship has turned back.
  claim if succeeds and result is none and not mission.has_turned_back() {
    any dockings in docking_choices(mission) {
      rehearse(mission, dockings).end is :after(:reentry) and rehearse(mission, dockings).has_landed
    }
  }

  // It only names a shortfall if no choice gets home, and then it's where the best of them ends.
  claim if succeeds and result is some(best) {
    any dockings in docking_choices(mission) { rehearse(mission, dockings).shortfall == best }
  }

  claim if succeeds and result is some(best) {
    every dockings in docking_choices(mission) {
      rehearse(mission, dockings).shortfall is some(other)
        and best.to_get_home(mission.moon) <= other.to_get_home(mission.moon)
    }
  }

  var shortfalls = List<Shortfall>()
  for dockings in docking_choices(mission) {
    shortfalls.push(try rehearse(mission, dockings).shortfall)
  }

  shortfalls.min_by(shortfall => shortfall.to_get_home(mission.moon))
}

// Whether docking before this leg gets the ship farther than any way of going on without. All ways
// that get home are equally far.
pub fn gains_by_docking_before(mission: Mission, leg: Leg) -> Bool {
  least_missing = least_shortfall(mission)?.to_get_home(mission.moon) else 0
  docking_choices(mission).filter(dockings => not dockings.has(leg)).all(dockings => {
    rehearse(mission, dockings).shortfall is some(other)
      and other.to_get_home(mission.moon) > least_missing
  })
}

data Rehearsal { end: Position, stages: List<Stage>, has_landed: Bool, shortfall: Shortfall? }

fn rehearse(mission: Mission, dockings: [Leg]) -> Rehearsal {
  claim succeeds and (result.shortfall is none) == (result.end is :after(:reentry))

  // A shortfall is just what the copy was left with where it stopped, and why.
  claim if succeeds and result.shortfall is some(shortfall) {
    shortfall.is_left_at(result.end, mission.moon) and shortfall.cause.is_true_of(result.stages)
  }

  claim if succeeds and result.shortfall is none { result.has_landed or mission.has_turned_back() }

  var stand_in = copy mission
  shortfall = autopilot.fly_on(edit stand_in, dockings)
  has_landed = stand_in.burns.any(burn => burn.leg is :descent)
  Rehearsal { end: stand_in.position, stages: stand_in.stages, has_landed, shortfall }
}
