// The model of a mission: its state, and what each command does to it. It keeps a record for each
// part, and solves the rocket equation directly.
//
// The files in this folder check the program, so they take only the catalog's and the moons'
// numbers from it. Don't call its logic from here, or a slip there would be in both.
import /src/catalog { Part }
import /src/route { Moon }

pub data Piece { part: Part, stage: Int, fuel: Int, spot: Text = "ship" }

pub data Model {
  moon: Moon,
  pieces: List<Piece>,
  place: Text = "home",  // During a maneuver, this is where it leads.
  maneuver: Text = "",
  cost: Int = 0,
  to_go: Int = 0,
  gravity: Int = 0,  // Of the world that the maneuver has to hold the ship up against.
  burned: Int = 0,
  supplied: Map<Int, Int> = Map(),  // The speed change so far, by stage.
  places_reached: Set<Text> = Set(),
}

pub fn Model.new(parts: [Part], moon: Moon) -> Model {
  var pieces = List<Piece>()
  for index, part in parts {
    pieces.push(Piece {
      part,
      stage: 1 + parts[..index].count(below => below is :separator),
      fuel: part.fuel,
    })
  }

  Model { moon, pieces }
}

pub fn Model.ship(self) -> List<Piece> { @pieces.filter(piece => piece.spot == "ship") }

pub fn Model.lowest_stage(self) -> List<Piece> {
  ship = @ship()
  ship.filter(piece => piece.stage == ship[0].stage)
}

pub fn Model.mass_where(self, is_there: fn(Str) -> Bool) -> Int {
  @pieces.filter(piece => is_there(piece.spot)).sum(piece => piece.part.dry_mass + piece.fuel)
}

pub fn Model.is_home_again(self) -> Bool { @place == "home" and @to_go == 0 and @burned > 0 }

// What `burn` stands for. Which way a round trip leaves an orbit depends on how it got there.
pub fn Model.next_maneuver(self) -> Text {
  if @to_go > 0 { return @maneuver }
  if @place is "home" | "moon" { return "liftoff" }
  if @maneuver == "liftoff" { "transfer" } else { "land" }
}

// The model once it has begun the leg that this maneuver flies. It's none if that makes no sense
// here.
pub fn Model.started(self, maneuver: Str) -> Model? {
  if @is_home_again() or (@to_go > 0 and maneuver != @maneuver) { return none }
  if @to_go > 0 { return self }
  leg: (Str, Int, Int) = match (@place[..], maneuver) {
    ("home", "liftoff") => ("home orbit", 9_400, 981)
    ("home orbit", "land") => ("home", 100, 0)
    ("home orbit", "transfer") => ("moon orbit", @moon.outbound, 0)
    ("moon orbit", "transfer") => ("home orbit", @moon.inbound, 0)
    ("moon orbit", "land") => ("moon", @moon.descent, @moon.gravity)
    ("moon", "liftoff") => ("moon orbit", @moon.ascent, @moon.gravity)
    else => return none
  }

  (place, cost, gravity) = leg
  Model { ..self, place, maneuver, cost, to_go: cost, gravity }
}

// The maneuver that's under way, in the replies' words.
pub fn Model.title(self) -> Text {
  match (@maneuver[..], @place[..]) {
    ("liftoff", "home orbit") => "liftoff from home"
    ("liftoff", _) => "liftoff from {@moon.title}"
    ("transfer", "home orbit") => "transfer home"
    ("transfer", _) => "transfer to {@moon.title}"
    (_, "home") => "landing at home"
    else => "landing on {@moon.title}"
  }
}

pub fn can_fire(stage: [Piece]) -> Bool {
  stage.any(piece => piece.part.kind is :engine) and stage.any(piece => piece.fuel > 0)
}

// Each of the methods below returns none if the rules refuse it, or else a part of the reply.

fn Model.fly(edit self, maneuver: Str) -> Text? {
  self = try @started(maneuver)
  stage = @ship()[0].stage
  engines = @lowest_stage().filter(piece => piece.part.kind is :engine)
  fuel = @lowest_stage().sum(piece => piece.fuel)
  if engines.is_empty() or fuel == 0 { return none }

  mass = @mass_where(spot => spot == "ship")
  thrust = engines.sum(engine => engine.part.thrust)
  is_low = maneuver == "land" or 3 * (@cost - @to_go) < @cost
  if is_low and thrust * 100 <= mass * @gravity { return none }

  needed = whole((F64(mass) * (1.0 - (-F64(@to_go) / exhaust_speed(engines)).exp())).ceil())
  used = min(needed, fuel)
  gained = if needed <= fuel { @to_go } else { speed_when_dry(@lowest_stage(), mass) }

  var owed = used
  for edit piece in @pieces {
    drawn = if piece.stage == stage { min(owed, piece.fuel) } else { 0 }
    piece.fuel -= drawn
    owed -= drawn
  }

  @burned += used
  @to_go -= gained
  @supplied.get_or_insert(stage, 0) += gained
  if @to_go == 0 { @places_reached.add(@place) }
  "Stage {stage} burned {used.with_commas()} kg for {gained.with_commas()} m/s"
}

fn exhaust_speed(stage: [Piece]) -> F64 {
  engines = stage.map(piece => piece.part).filter(part => part.kind is :engine)
  flow = engines.sum(engine => F64(engine.thrust) / F64(engine.exhaust_speed))
  F64(engines.sum(engine => engine.thrust)) / flow
}

// What all of a stage's fuel gives a ship of this mass.
pub fn speed_when_dry(stage: [Piece], mass: Int) -> Int {
  mass_ratio = F64(mass) / F64(mass - stage.sum(piece => piece.fuel))
  whole((exhaust_speed(stage) * mass_ratio.ln()).floor())
}

fn whole(number: F64) -> Int { number.to_int() else panic("it's out of range") }

// Moves some of the ship's stages to another spot.
fn Model.leave(edit self, spot: Str, is_leaving: fn(Int) -> Bool) -> Text? {
  if not @ship().any(piece => is_leaving(piece.stage)) { return none }
  for edit piece in @pieces {
    if piece.spot == "ship" and is_leaving(piece.stage) { piece.spot = spot }
  }

  if @ship().any(piece => piece.part.kind is :cabin) { @ship_now() } else { none }
}

fn Model.ship_now(self) -> Text { "with stage {@ship()[0].stage} lowest" }

fn Model.park(edit self, side: Str, stage: Int) -> Text? {
  if @to_go > 0 or @is_home_again() or not @ship().any(piece => piece.stage == stage) {
    return none
  }

  @leave(@place, other => if side == "above" { other > stage } else { other < stage })
}

fn Model.dock(edit self) -> Text? {
  place = copy @place
  if @to_go > 0 or @is_home_again() or not @pieces.any(piece => piece.spot == place) { return none }
  for edit piece in @pieces {
    if piece.spot == place { piece.spot = "ship" }
  }

  @ship_now()
}

pub fn Model.run(edit self, line: Str) -> Text? {
  lowest = @ship()[0].stage
  match line.words().list() {
    ["drop"] => @leave("gone", stage => stage == lowest)
    ["dock"] => @dock()
    ["burn"] => @fly(@next_maneuver())
    ["park", side, stage] => @park(side, try stage.to_int())
    [maneuver] => @fly(maneuver)
    else => none  // These try to change the design.
  }
}

// Carries out a line, unless the rules refuse it.
pub fn Model.accepts(edit self, line: Str) -> Bool {
  var next = copy self
  if next.run(line) is none { return false }
  self = next
  true
}
