// The made-up worlds, and the legs of a trip from home to a moon and back.
import ./refusal { Refusal }

// Gravity is in centimeters per second squared, so that thrust and weight compare exactly.
pub const home_gravity = 981

// The other columns are what each leg costs, in m/s, with gravity and drag allowed for.
pub table Moon | title: Str | gravity: Int | outbound: Int | descent: Int | ascent: Int
    | inbound: Int {
  pip  | "Pip"  | 40  | 3_400 | 450   | 450   | 400
  luma | "Luma" | 162 | 3_950 | 1_900 | 1_850 | 850
  gorm | "Gorm" | 370 | 4_800 | 3_700 | 3_600 | 1_500
}

pub type Place = home | home_orbit | moon_orbit | moon

pub type Maneuver = liftoff | transfer | land

// These are in the order of a round trip.
pub table Leg | maneuver: Maneuver | from: Place | to: Place {
  launch      | :liftoff           | :home       | :home_orbit
  outbound    | :transfer          | :home_orbit | :moon_orbit
  descent     | :land              | :moon_orbit | :moon
  ascent      | :liftoff           | :moon       | :moon_orbit
  inbound     | :transfer          | :moon_orbit | :home_orbit
  reentry     | :land              | :home_orbit | :home
}

// The speed change that a leg takes, in m/s. Home's air does most of the braking on the way back.
pub fn Leg.cost(self, moon: Moon) -> Int {
  claim result > 0

  match self {
    :launch => 9_400
    :outbound => moon.outbound
    :descent => moon.descent
    :ascent => moon.ascent
    :inbound => moon.inbound
    :reentry => 100
  }
}

pub fn Moon.round_trip_cost(self) -> Int { Leg.all.sum(leg => leg.cost(self)) }

// The gravity that a stage's thrust has to beat if it's lit with `to_go` m/s of the leg left. It's
// none once the ship is fast enough not to fall, and at home, where parachutes do the landing.
pub fn Leg.gravity_to_overcome(self, moon: Moon, to_go: Int) -> Int? {
  is_in_first_third = 3 * to_go > 2 * @cost(moon)
  match self {
    :launch if is_in_first_third => home_gravity
    :ascent if is_in_first_third => moon.gravity
    :descent => moon.gravity
    :launch | :ascent | :outbound | :inbound | :reentry => none
  }
}

pub fn Leg.title(self, moon: Moon) -> Text {
  match self {
    :launch => "liftoff from home"
    :outbound => "transfer to {moon.title}"
    :descent => "landing on {moon.title}"
    :ascent => "liftoff from {moon.title}"
    :inbound => "transfer home"
    :reentry => "landing at home"
  }
}

pub fn Place.phrase(self, moon: Moon) -> Text {
  match self {
    :home => "on the ground at home"
    :home_orbit => "in home orbit"
    :moon_orbit => "in orbit around {moon.title}"
    :moon => "on {moon.title}"
  }
}

// ## How far a ship has got

pub type ToGo = Int where it > 0  // In m/s.

pub type Position = on_pad | underway(leg: Leg, to_go: ToGo) | after(Leg)

// It's none in the middle of a maneuver.
pub fn Position.place(self) -> Place? {
  match self {
    :on_pad => :home
    :underway(_, _) => none
    :after(leg) => leg.to
  }
}

// The leg that the ship is on, or has just finished.
pub spec fn Position.leg(self) -> Leg? {
  match self {
    :on_pad => none
    :underway(leg, _) | :after(leg) => leg
  }
}

// The speed change that's still missing from that leg.
pub spec fn Position.to_go(self) -> Int {
  if self is :underway(_, to_go) { to_go } else { 0 }
}

// The leg that a round trip goes on with, and what's left of it. It's none once the ship is home.
pub fn Position.next_leg(self, moon: Moon) -> (Leg, ToGo)? {
  next: Leg = match self {
    :on_pad => :launch
    :underway(leg, to_go) => return (leg, to_go)
    :after(leg) => try Leg.all.get(Int(leg) + 1)
  }

  (next, next.cost(moon))
}

// The gravity that a stage's thrust has to beat for the ship to go anywhere from here.
pub fn Position.gravity_to_move_on(self, moon: Moon) -> Int {
  if self is :underway(leg, to_go) { return leg.gravity_to_overcome(moon, to_go) else 0 }
  match @place() {
    some(:home) => home_gravity
    some(:moon) => moon.gravity
    else => 0  // Any engine can transfer.
  }
}

// Where the ship is, if it's free to start a maneuver, park or dock.
pub fn Position.starting_place(self, moon: Moon) -> Place {
  match self {
    :on_pad => :home
    :underway(leg, _) => fail Refusal.unfinished(leg.title(moon))
    :after(:reentry) => fail Refusal.mission_over
    :after(leg) => leg.to
  }
}

// The leg that a maneuver would fly from here, and what's left of it.
pub fn Position.leg_for(self, maneuver: Maneuver, moon: Moon) -> (Leg, ToGo) {
  if self is :underway(leg, to_go) and leg.maneuver == maneuver { return (leg, to_go) }
  place = @starting_place(moon)
  next = Leg.all.first_where(leg => leg.from == place and leg.maneuver == maneuver)
    else fail Refusal.wrong_place(maneuver.name, place.phrase(moon))
  (next, next.cost(moon))
}
