// Flies a copy of a mission stage by stage, for a debriefing's forecast or for one of a plan's
// ways. It burns each stage dry before it drops it, unless it's too weak to land on the moon, and
// parks nothing. The caller makes the copy, and says where to dock.
import ./mission { Mission }
import ./route { Leg }
import ./shortfall { Cause, Shortfall }
import ./stage { Stage }

// Flies a mission from the pad until it arrives in the moon's orbit, or can go no farther. It's for
// way.stet, whose ways part company there.
pub fn fly_to_moon_orbit(edit mission: Mission) {
  claim terminates
  claim succeeds
  claim if mission.has_turned_back() { old mission.has_turned_back() }

  while mission.position is not :after(:outbound) {
    decreases left_to_spend(mission.stages)

    if burn_or_drop(edit mission) is not none { return }
  }
}

// Flies a mission to its end, and returns none if it gets home. Before each leg in `dockings`, it
// docks with anything that's parked where the ship is.
pub fn fly_on(edit mission: Mission, dockings: [Leg]) -> Shortfall? {
  claim terminates
  claim succeeds and (result is none) == (mission.position is :after(:reentry))
  claim if succeeds and result is some(shortfall) {
    shortfall.is_left_at(mission.position, old mission.moon)
      and shortfall.cause.is_true_of(mission.stages)
  }

  // Flying on never turns a ship back.
  claim if mission.has_turned_back() { old mission.has_turned_back() }

  var too_weak_to_land: Shortfall? = none
  loop {
    invariant if mission.has_turned_back() { old mission.has_turned_back() }
    invariant if too_weak_to_land is some(lower) {
      lower.leg is :descent and lower.cause is :too_heavy(_, thrust, weight) and thrust <= weight
    }

    decreases left_to_spend(mission.stages)

    spec at_start = left_to_spend(mission.stages)
    (leg, to_go) = try mission.position.next_leg(mission.moon)
    if dockings.has(leg)
        and mission.position.place() is some(place)
        and mission.has_parked_at(place) {
      mission.dock() catch _ { panic("something is parked where the ship is") }
    }

    prove left_to_spend(mission.stages) == at_start
    cause = burn_or_drop(edit mission) else continue
    var shortfall = Shortfall { leg, to_go, cause }
    if leg is not :descent { return shortfall }

    // A weak stage may be a tug that was never meant to land. It's only to blame if the stages
    // above it get the ship no farther.
    if too_weak_to_land is some(lower) and lower.to_go == to_go { shortfall = lower }
    if cause is not :too_heavy(_, _, _) or not mission.can_drop() { return shortfall }
    too_weak_to_land = shortfall
    _ = mission.drop() catch _ { panic("there's a cabin above it") }
    prove left_to_spend(mission.stages) < at_start
  }
}

// Each round of a flight burns some fuel or drops a stage, so this only goes down.
spec fn left_to_spend(stages: [Stage]) -> Int {
  claim result >= 0

  stages.sum(stage => stage.fuel + if stage.whereabouts is :dropped { 0 } else { 1 })
}

// Returns why the ship can go no further, if it can't.
fn burn_or_drop(edit mission: Mission) -> Cause? {
  claim succeeds
    and if result is none {
      left_to_spend(mission.stages) < left_to_spend(old mission.stages)
    } else {
      mission == old mission
    }

  claim if succeeds and result is some(cause) { cause.is_true_of(mission.stages) }
  claim if mission.has_turned_back() { old mission.has_turned_back() }

  _ = mission.fly_next() catch refusal {
    match refusal {
      :too_heavy(stage_number, thrust, weight) => return :too_heavy(stage_number, thrust, weight)
      :no_engine(_) | :no_fuel(_) => _ = mission.drop() catch :no_cabin {
        return shortfall.why_no_stage_fires(mission.stages)
      }
      else => panic("the trip's next maneuver suits the place")
    }
  }

  none
}
