// Flies a copy of a mission stage by stage, for a debriefing's forecast or for one of a plan's
// ways. It burns each stage dry before it drops it, unless it's too weak to land on the moon, and
// parks nothing. The caller makes the copy, and says where to dock.
import ./mission { Mission }
import ./route { Leg }
import ./shortfall { Cause, Shortfall }
import ./stage { Stage }

// Flies a mission from the pad until it arrives in the moon's orbit, or can go no farther. It's for
// way.stet, whose ways part company there.
pub fn fly_to_moon_orbit(edit mission: Mission) {
  claim terminates
  claim succeeds
  claim if mission.has_turned_back() { old mission.has_turned_back() }

  while mission.position is not :after(:outbound) {
    decreases left_to_spend(mission.stages)

    if burn_or_drop(edit mission) is not none { return }
  }
}

// Flies a mission to its end, and returns none if it gets home. Before each leg in `dockings`, it
// docks with anything that's parked where the ship is.
pub fn fly_on(edit mission: Mission, dockings: [Leg]) -> Shortfall? {
  decreases left_to_spend(mission.stages)
  claim terminates
  claim succeeds and (result is none) == (mission.position is :after(:reentry))
  claim if succeeds and result is some(shortfall) {
    shortfall.is_left_at(mission.position, old mission.moon)
      and shortfall.cause.is_true_of(mission.stages)
  }

  // Flying on never turns a ship back.
  claim if mission.has_turned_back() { old mission.has_turned_back() }

  stop = try fly_until_stopped(edit mission, dockings)
  if not stop.is_too_weak_to_land() or not mission.can_drop() { return stop }

  // A stage that's too weak to land may be a tug that was never meant to. It's only to blame if the
  // stages above it get the ship no farther.
  _ = mission.drop() catch _ { panic("there's a cabin above it") }

  // allow(deep-input): each call drops a stage, and a ship has 200 parts at most.
  later = try fly_on(edit mission, dockings)
  if later.leg == stop.leg and later.to_go == stop.to_go { stop } else { later }
}

// Flies on until the ship is home, or its lowest stage is too weak, or no stage is left to fire.
fn fly_until_stopped(edit mission: Mission, dockings: [Leg]) -> Shortfall? {
  claim terminates
  claim succeeds and (result is none) == (mission.position is :after(:reentry))
  claim if succeeds and result is some(shortfall) {
    shortfall.is_left_at(mission.position, old mission.moon)
      and shortfall.cause.is_true_of(mission.stages)
  }

  claim if mission.has_turned_back() { old mission.has_turned_back() }
  claim left_to_spend(mission.stages) <= left_to_spend(old mission.stages)

  loop {
    invariant if mission.has_turned_back() { old mission.has_turned_back() }
    decreases left_to_spend(mission.stages)

    spec at_start = left_to_spend(mission.stages)
    (leg, to_go) = try mission.position.next_leg(mission.moon)
    if dockings.has(leg)
        and mission.position.place() is some(place)
        and mission.has_parked_at(place) {
      mission.dock() catch _ { panic("something is parked where the ship is") }
    }

    prove left_to_spend(mission.stages) == at_start
    if burn_or_drop(edit mission) is some(cause) { return Shortfall { leg, to_go, cause } }
  }
}

// Each round of a flight burns some fuel or drops a stage, so this only goes down.
spec fn left_to_spend(stages: [Stage]) -> Int {
  claim result >= 0

  stages.sum(stage => stage.fuel + if stage.whereabouts is :dropped { 0 } else { 1 })
}

// Returns why the ship can go no further, if it can't.
fn burn_or_drop(edit mission: Mission) -> Cause? {
  claim succeeds
    and if result is none {
      left_to_spend(mission.stages) < left_to_spend(old mission.stages)
    } else {
      mission == old mission
    }

  claim if succeeds and result is some(cause) { cause.is_true_of(mission.stages) }
  claim if mission.has_turned_back() { old mission.has_turned_back() }

  _ = mission.fly_next() catch refusal {
    match refusal {
      :too_heavy(stage_number, thrust, weight) => return :too_heavy(stage_number, thrust, weight)
      :no_engine(_) | :no_fuel(_) => _ = mission.drop() catch :no_cabin {
        return shortfall.why_no_stage_fires(mission.stages)
      }
      else => panic("the trip's next maneuver suits the place")
    }
  }

  none
}
