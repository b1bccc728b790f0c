// The ways to fly a design that a plan tries, and how each of them ends.
import ./design { Design }
import ./forecast { Shortfall }
import ./mission { Burn, Mission, Side }
import ./physics
import ./protocol { Action }
import ./route { Moon }

// Both figures are in m/s. `missing` is what the rest of the trip takes.
pub type Outcome = home(to_spare: Int) | short(missing: Int, shortfall: Shortfall)

pub fn Outcome.missing(self) -> Int {
  if self is :short(missing, _) { missing } else { 0 }
}

// How well a way ends. Every way that gets home scores more than any that doesn't.
fn Outcome.score(self) -> Int {
  match self {
    :home(to_spare) => to_spare
    :short(missing, _) => -missing
  }
}

// What's left in the moon's orbit on arriving there. It's always rejoined on getting back.
pub data Parking { side: Side, stage_number: Int }

pub fn Parking.action(self) -> Action { :park(@side, @stage_number) }

pub data Way { parking: Parking?, outcome: Outcome }

pub data Choice { parking_nothing: Outcome, best: Way }

pub fn choose(design: Design, moon: Moon) -> Choice {
  arrival = fly_out(design, moon)
  ways = parkings_to_try(arrival).filter_map(parking => try_way(arrival, parking))
  best = ways.max_by(way => way.outcome.score()) else panic("a ship can always park nothing")
  Choice { parking_nothing: ways[0].outcome, best }
}

// A way doesn't keep its burns, since a ship may have hundreds of ways. This flies it again.
pub fn burns(design: Design, moon: Moon, parking: Parking?) -> List<Burn> {
  var mission = fly_out(design, moon)
  _ = finish(edit mission, parking) else panic("it's one of the ship's ways")
  mission.burns
}

// Every way is the same as far as the moon's orbit, so that part is only flown once.
fn fly_out(design: Design, moon: Moon) -> Mission {
  var mission = Mission(design, moon)
  forecast.fly_to_moon_orbit(edit mission)
  mission
}

// They're in the order that settles ties.
fn parkings_to_try(arrival: Mission) -> List<Parking?> {
  var parkings: List<Parking?> = [none]
  if arrival.position is not :after(:outbound) { return parkings }
  for stage_number in 1..=arrival.stages.size {
    parkings.push(Parking { side: :above, stage_number })
    parkings.push(Parking { side: :below, stage_number })
  }

  parkings
}

fn try_way(arrival: Mission, parking: Parking?) -> Way? {
  var mission = copy arrival
  Way { parking, outcome: try finish(edit mission, parking) }
}

// Flies on from the moon's orbit. Returns none if that parking is refused.
fn finish(edit mission: Mission, parking: Parking?) -> Outcome? {
  if parking is some(parked) {
    mission.park(parked.side, parked.stage_number) catch _ { return none }
  }

  match forecast.fly_home(edit mission) {
    none => :home(speed_to_spare(mission))
    some(shortfall) => :short(shortfall.to_get_home(mission.moon), shortfall)
  }
}

// What the ship could still get by burning each stage dry and dropping it, whatever the thrust.
// The crew's last stage can't be dropped, so any above it are only carried.
fn speed_to_spare(mission: Mission) -> Int {
  last = mission.stages.find_last_where(stage => stage.is_attached() and stage.has_cabin())
    else panic("the crew's stage is attached")
  var mass = mission.mass_budget().attached, total = 0
  for stage in mission.stages[..last + 1] {
    if not stage.is_attached() { continue }
    if stage.exhaust_speed() is some(exhaust_speed) {
      total += physics.speed_change(exhaust_speed, mass, stage.fuel)
    }

    mass -= stage.mass()
  }

  total
}
