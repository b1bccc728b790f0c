// Finds where a design falls short, by flying a copy of the mission on to its end. It burns each
// stage dry before it drops it, unless it's too weak to land on the moon, and parks nothing.
import ./mission { Mission }
import ./route { Leg, Moon, Position }
import ./shortfall { Cause, Shortfall }
import ./stage { Stage }

// A choice of dockings lists the legs that the ship docks before. What's parked may be the ride
// home, or dead weight, so each choice is tried.
const all_docking_choices: List<List<Leg>> = choices_of_legs()

claim every launch: Bool, outbound: Bool, descent: Bool, ascent: Bool, inbound: Bool, reentry: Bool {
  any dockings in all_docking_choices {
    Leg.all.map(leg => dockings.has(leg)) == [launch, outbound, descent, ascent, inbound, reentry]
  }
}

fn choices_of_legs() -> List<List<Leg>> {
  var choices: List<List<Leg>> = [[]]
  for leg in reverse Leg.all { choices += choices.map(later => [leg] + later) }
  choices
}

// The choices that only dock where something is parked.
fn docking_choices(mission: Mission) -> List<List<Leg>> {
  all_docking_choices.filter(dockings => dockings.all(leg => mission.has_parked_at(leg.from)))
}

// Returns none if the ship is home, or can get there.
pub fn least_shortfall(mission: Mission) -> Shortfall? {
  claim terminates
  claim succeeds

  // It only promises a way home if a copy of the ship has flown it, by the mission's own rules.
  claim if succeeds and result is none {
    any dockings in docking_choices(mission) { rehearse(mission, dockings).end is :after(:reentry) }
  }

  // That way includes a landing on the moon, unless the ship has turned back.
  claim if succeeds and result is none and not mission.has_turned_back() {
    any dockings in docking_choices(mission) {
      rehearse(mission, dockings).end is :after(:reentry) and rehearse(mission, dockings).has_landed
    }
  }

  // It only names a shortfall if no choice gets home, and then it's where the best of them ends.
  claim if succeeds and result is some(best) {
    any dockings in docking_choices(mission) { rehearse(mission, dockings).shortfall == best }
  }

  claim if succeeds and result is some(best) {
    every dockings in docking_choices(mission) {
      rehearse(mission, dockings).shortfall is some(other)
        and best.to_get_home(mission.moon) <= other.to_get_home(mission.moon)
    }
  }

  var shortfalls = List<Shortfall>()
  for dockings in docking_choices(mission) {
    shortfalls.push(try rehearse(mission, dockings).shortfall)
  }

  shortfalls.min_by(shortfall => shortfall.to_get_home(mission.moon))
}

// Whether docking here and now gets the ship farther than any way of going on without. All ways
// that get home are equally far.
pub fn should_dock(mission: Mission) -> Bool {
  (leg, _) = mission.position.next_leg(mission.moon) else return false
  place = mission.position.place() else return false
  if not mission.has_parked_at(place) { return false }

  least_missing = least_shortfall(mission)?.to_get_home(mission.moon) else 0
  docking_choices(mission).filter(dockings => not dockings.has(leg)).all(dockings => {
    rehearse(mission, dockings).shortfall is some(other)
      and other.to_get_home(mission.moon) > least_missing
  })
}

// How many stages the forecast drops before its first burn. It's none if it makes no burn.
pub fn drops_before_next_burn(mission: Mission) -> Size? {
  var stand_in = copy mission
  _ = fly_on(edit stand_in, [])
  next = try stand_in.burns.get(mission.burns.size)
  mission.stages[..next.stage].count(stage => stage.is_attached())
}

// Flies a mission from the pad until it arrives in the moon's orbit, or can go no farther.
pub fn fly_to_moon_orbit(edit mission: Mission) {
  claim terminates
  claim succeeds
  claim if mission.has_turned_back() { old mission.has_turned_back() }

  while mission.position is not :after(:outbound) {
    decreases left_to_spend(mission.stages)

    if burn_or_drop(edit mission) is not none { return }
  }
}

// Flies a mission to its end, docking before the transfer home if anything is parked there. Returns
// none if it gets home.
pub fn fly_home(edit mission: Mission) -> Shortfall? { fly_on(edit mission, [:inbound]) }

data Rehearsal { end: Position, stages: List<Stage>, has_landed: Bool, shortfall: Shortfall? }

fn rehearse(mission: Mission, dockings: [Leg]) -> Rehearsal {
  claim succeeds and (result.shortfall is none) == (result.end is :after(:reentry))

  // A shortfall is just what the copy was left with where it stopped, and why.
  claim if succeeds and result.shortfall is some(shortfall) {
    shortfall.is_left_at(result.end, mission.moon) and shortfall.cause.is_true_of(result.stages)
  }

  claim if succeeds and result.shortfall is none { result.has_landed or mission.has_turned_back() }

  var stand_in = copy mission
  shortfall = fly_on(edit stand_in, dockings)
  has_landed = stand_in.burns.any(burn => burn.leg is :descent)
  Rehearsal { end: stand_in.position, stages: stand_in.stages, has_landed, shortfall }
}

fn fly_on(edit mission: Mission, dockings: [Leg]) -> Shortfall? {
  claim terminates
  claim succeeds and (result is none) == (mission.position is :after(:reentry))
  claim if succeeds and result is some(shortfall) {
    shortfall.is_left_at(mission.position, old mission.moon)
      and shortfall.cause.is_true_of(mission.stages)
  }

  // Flying on never turns a ship back.
  claim if mission.has_turned_back() { old mission.has_turned_back() }

  var too_weak_to_land: Shortfall? = none
  loop {
    invariant if mission.has_turned_back() { old mission.has_turned_back() }
    invariant if too_weak_to_land is some(lower) {
      lower.leg is :descent and lower.cause is :too_heavy(_, thrust, weight) and thrust <= weight
    }

    decreases left_to_spend(mission.stages)

    spec at_start = left_to_spend(mission.stages)
    (leg, to_go) = try mission.position.next_leg(mission.moon)
    if dockings.has(leg)
        and mission.position.place() is some(place)
        and mission.has_parked_at(place) {
      mission.dock() catch _ { panic("something is parked where the ship is") }
    }

    prove left_to_spend(mission.stages) == at_start
    cause = burn_or_drop(edit mission) else continue
    var shortfall = Shortfall { leg, to_go, cause }
    if leg is not :descent { return shortfall }

    // A weak stage may be a tug that was never meant to land. It's only to blame if the stages
    // above it get the ship no farther.
    if too_weak_to_land is some(lower) and lower.to_go == to_go { shortfall = lower }
    if cause is not :too_heavy(_, _, _) or not mission.can_drop() { return shortfall }
    too_weak_to_land = shortfall
    _ = mission.drop() catch _ { panic("there's a cabin above it") }
    prove left_to_spend(mission.stages) < at_start
  }
}

// Each round of the forecast burns some fuel or drops a stage, so this only goes down.
spec fn left_to_spend(stages: [Stage]) -> Int {
  claim result >= 0

  stages.sum(stage => stage.fuel + if stage.whereabouts is :dropped { 0 } else { 1 })
}

// Returns why the ship can go no further, if it can't.
fn burn_or_drop(edit mission: Mission) -> Cause? {
  claim succeeds
    and if result is none {
      left_to_spend(mission.stages) < left_to_spend(old mission.stages)
    } else {
      mission == old mission
    }

  claim if succeeds and result is some(cause) { cause.is_true_of(mission.stages) }
  claim if mission.has_turned_back() { old mission.has_turned_back() }

  _ = mission.fly_next() catch refusal {
    match refusal {
      :too_heavy(stage_number, thrust, weight) => return :too_heavy(stage_number, thrust, weight)
      :no_engine(_) | :no_fuel(_) => _ = mission.drop() catch :no_cabin {
        return shortfall.why_no_stage_fires(mission.stages)
      }
      else => panic("the trip's next maneuver suits the place")
    }
  }

  none
}
