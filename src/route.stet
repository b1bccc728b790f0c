// The made-up worlds, and the legs of a trip from home to a moon and back.

// Gravity is in centimeters per second squared, so that thrust and weight compare exactly.
pub const home_gravity = 981

// The other columns are what each leg costs, in m/s, with gravity and drag allowed for.
pub table Moon | title: Str | gravity: Int | outbound: Int | descent: Int | ascent: Int
    | inbound: Int {
  pip  | "Pip"  | 40  | 3_400 | 450   | 450   | 400
  luma | "Luma" | 162 | 3_950 | 1_900 | 1_850 | 850
  gorm | "Gorm" | 370 | 4_800 | 3_700 | 3_600 | 1_500
}

pub type Place = home | home_orbit | moon_orbit | moon

pub type Maneuver = liftoff | transfer | land

// These are in the order of a round trip.
pub table Leg | maneuver: Maneuver | from: Place | to: Place {
  launch      | :liftoff           | :home       | :home_orbit
  outbound    | :transfer          | :home_orbit | :moon_orbit
  descent     | :land              | :moon_orbit | :moon
  ascent      | :liftoff           | :moon       | :moon_orbit
  inbound     | :transfer          | :moon_orbit | :home_orbit
  reentry     | :land              | :home_orbit | :home
}

// The speed change that a leg takes, in m/s. Home's air does most of the braking on the way back.
pub fn Leg.cost(self, moon: Moon) -> Int {
  claim result > 0

  match self {
    :launch => 9_400
    :outbound => moon.outbound
    :descent => moon.descent
    :ascent => moon.ascent
    :inbound => moon.inbound
    :reentry => 100
  }
}

pub fn Moon.round_trip_cost(self) -> Int { Leg.all.sum(leg => leg.cost(self)) }

pub fn Leg.title(self, moon: Moon) -> Text {
  match self {
    :launch => "liftoff from home"
    :outbound => "transfer to {moon.title}"
    :descent => "landing on {moon.title}"
    :ascent => "liftoff from {moon.title}"
    :inbound => "transfer home"
    :reentry => "landing at home"
  }
}

pub fn Place.phrase(self, moon: Moon) -> Text {
  match self {
    :home => "on the ground at home"
    :home_orbit => "in home orbit"
    :moon_orbit => "in orbit around {moon.title}"
    :moon => "on {moon.title}"
  }
}
