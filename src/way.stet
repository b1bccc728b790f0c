// The ways to fly a design that a plan tries, and how each of them ends.
import ./autopilot
import ./design { Design }
import ./mission { Burn, Mission, Side }
import ./physics
import ./protocol { Action }
import ./route { Moon, ToGo }
import ./shortfall { Shortfall }

// Both figures are in m/s. `missing` is what the rest of the trip takes.
pub type Outcome = home(to_spare: Size) | short(missing: ToGo, shortfall: Shortfall)

pub fn Outcome.missing(self) -> Int {
  if self is :short(missing, _) { missing } else { 0 }
}

// How well a way ends. Every way that gets home scores more than any that doesn't.
fn Outcome.score(self) -> Int {
  match self {
    :home(to_spare) => to_spare
    :short(missing, _) => -missing
  }
}

spec fn Outcome.is_as_good_as(self, other: Outcome) -> Bool {
  match (self, other) {
    (:home(to_spare), :home(other_to_spare)) => to_spare >= other_to_spare
    (:home(_), :short(_, _)) => true
    (:short(_, _), :home(_)) => false
    (:short(missing, _), :short(other_missing, _)) => missing <= other_missing
  }
}

// What's left in the moon's orbit on arriving there. It's always rejoined on getting back.
pub data Parking { side: Side, stage_number: Int }

pub fn Parking.action(self) -> Action { :park(@side, @stage_number) }

pub data Way { parking: Parking?, outcome: Outcome }

pub data Choice { parking_nothing: Outcome, best: Way }

pub fn choose(design: Design, moon: Moon) -> Choice {
  claim succeeds == design.parts.any(part => part.kind is :cabin)

  choose_on_arrival(fly_out(design, moon))
}

fn choose_on_arrival(arrival: Mission) -> Choice {
  // Each outcome is that of the way that it's given for.
  claim succeeds and try_way(arrival, none)?.outcome == result.parking_nothing
  claim succeeds and try_way(arrival, result.best.parking) == result.best

  // No way is better, whatever it parks. So the best never falls short if any gets home.
  claim succeeds and result.best.outcome.is_as_good_as(result.parking_nothing)
  claim if succeeds and arrival.position is :after(:outbound) {
    every parked: Parking {
      if try_way(arrival, parked) returns some(other) {
        result.best.outcome.is_as_good_as(other.outcome)
      }
    }
  }

  parking_nothing = try_way(arrival, none) else panic("nothing is parked")
  var best = parking_nothing
  parkings = parkings_to_try(arrival)
  for index, parked in parkings {
    invariant every earlier in parkings[..index] {
      if try_way(arrival, earlier) returns some(other) {
        best.outcome.score() >= other.outcome.score()
      }
    }

    way = try_way(arrival, parked) else continue
    if way.outcome.score() > best.outcome.score() { best = way }
  }

  Choice { parking_nothing: parking_nothing.outcome, best }
}

// A way doesn't keep its burns, since a ship may have hundreds of ways. This flies it again.
pub fn burns(design: Design, moon: Moon, parking: Parking?) -> List<Burn> {
  var mission = fly_out(design, moon)
  _ = finish(edit mission, parking) else panic("it's one of the ship's ways")
  mission.burns
}

// Every way is the same as far as the moon's orbit, so that part is only flown once.
fn fly_out(design: Design, moon: Moon) -> Mission {
  claim if succeeds { result.moon == moon and not result.has_turned_back() }

  var mission = Mission(design, moon)
  autopilot.fly_to_moon_orbit(edit mission)
  mission
}

// They're in the order that settles ties.
fn parkings_to_try(arrival: Mission) -> List<Parking> {
  claim if arrival.position is :after(:outbound) {
    every parked: Parking {
      if 1 <= parked.stage_number <= arrival.stages.size { result.has(parked) }
    }
  }

  var parkings = List<Parking>()
  if arrival.position is not :after(:outbound) { return parkings }
  for stage_number in 1..arrival.stages.size + 1 {
    parkings.push(Parking { side: :above, stage_number })
    parkings.push(Parking { side: :below, stage_number })
  }

  parkings
}

fn try_way(arrival: Mission, parking: Parking?) -> Way? {
  claim succeeds and if result is some(way) { way.parking == parking }
  claim if succeeds and result is not none and parking is some(parked) {
    1 <= parked.stage_number <= arrival.stages.size
  }

  var mission = copy arrival
  Way { parking, outcome: try finish(edit mission, parking) }
}

// Flies on from the moon's orbit, and docks before the transfer home if anything is parked there.
// Returns none if that parking is refused.
fn finish(edit mission: Mission, parking: Parking?) -> Outcome? {
  claim succeeds

  // It's only home if the ship has flown there, after landing on the moon.
  claim if succeeds and result is some(:home(_)) {
    mission.position is :after(:reentry)
      and (mission.burns.any(burn => burn.leg is :descent) or old mission.has_turned_back())
  }

  // It's only short if the ship stopped before then, just where and why the shortfall says.
  claim if succeeds and result is some(:short(missing, shortfall)) {
    shortfall.is_left_at(mission.position, old mission.moon)
      and shortfall.cause.is_true_of(mission.stages)
      and missing == shortfall.to_get_home(old mission.moon)
  }

  if parking is some(parked) {
    mission.park(parked.side, parked.stage_number) catch _ { return none }
  }

  match autopilot.fly_on(edit mission, dockings: [:inbound]) {
    none => :home(speed_to_spare(mission))
    some(shortfall) => :short(shortfall.to_get_home(mission.moon), shortfall)
  }
}

// What the ship could still get by burning each stage dry and dropping it, whatever the thrust.
// The crew's last stage can't be dropped, so any above it are only carried.
fn speed_to_spare(mission: Mission) -> Int {
  last = mission.stages.find_last_where(stage => stage.is_attached() and stage.has_cabin())
    else panic("the crew's stage is attached")
  var mass = mission.mass_budget().attached, total = 0
  for stage in mission.stages[..last + 1] {
    if not stage.is_attached() { continue }
    if stage.exhaust_speed() is some(exhaust_speed) {
      total += physics.speed_change(exhaust_speed, mass, stage.fuel)
    }

    mass -= stage.mass()
  }

  total
}
