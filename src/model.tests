// A plain model of the rules. It keeps a record for each part, solves the rocket equation directly,
// and takes only the catalog's and the moons' numbers from the program.
import ./catalog { Part }
import ./route { Moon }

pub data Piece { part: Part, stage: Int, fuel: Int, spot: Text = "ship" }

pub data Model {
  moon: Moon,
  pieces: List<Piece>,
  place: Text = "home",  // During a maneuver, this is where it leads.
  maneuver: Text = "",
  cost: Int = 0,
  to_go: Int = 0,
  gravity: Int = 0,  // Of the world that the maneuver has to hold the ship up against.
  burned: Int = 0,
  supplied: Map<Int, Int> = Map(),  // The speed change so far, by stage.
  places_reached: Set<Text> = Set(),
}

pub fn Model.new(parts: [Part], moon: Moon) -> Model {
  var pieces = List<Piece>()
  for index, part in parts {
    pieces.push(Piece {
      part,
      stage: 1 + parts[..index].count(below => below is :separator),
      fuel: part.fuel,
    })
  }

  Model { moon, pieces }
}

pub fn Model.ship(self) -> List<Piece> { @pieces.filter(piece => piece.spot == "ship") }

fn Model.lowest_stage(self) -> List<Piece> {
  ship = @ship()
  ship.filter(piece => piece.stage == ship[0].stage)
}

fn Model.mass_where(self, is_there: fn(Str) -> Bool) -> Int {
  @pieces.filter(piece => is_there(piece.spot)).sum(piece => piece.part.dry_mass + piece.fuel)
}

pub fn Model.mass_budget(self) -> Text {
  attached = @mass_where(spot => spot == "ship").with_commas()
  parked = @mass_where(spot => spot is not "ship" | "gone").with_commas()
  dropped = @mass_where(spot => spot == "gone").with_commas()
  total = @pieces.sum(piece => piece.part.dry_mass + piece.part.fuel).with_commas()
  "{attached} attached + {parked} parked + {dropped} dropped + {@burned.with_commas()} burned = {total} kg"
}

fn Model.is_home_again(self) -> Bool { @place == "home" and @to_go == 0 and @burned > 0 }

// What `burn` stands for. Which way a round trip leaves an orbit depends on how it got there.
fn Model.next_maneuver(self) -> Text {
  if @to_go > 0 { return @maneuver }
  if @place is "home" | "moon" { return "liftoff" }
  if @maneuver == "liftoff" { "transfer" } else { "land" }
}

// The model once it has begun the leg that this maneuver flies. It's none if that makes no sense
// here.
fn Model.started(self, maneuver: Str) -> Model? {
  if @is_home_again() or (@to_go > 0 and maneuver != @maneuver) { return none }
  if @to_go > 0 { return self }
  leg: (Str, Int, Int) = match (@place[..], maneuver) {
    ("home", "liftoff") => ("home orbit", 9_400, 981)
    ("home orbit", "land") => ("home", 100, 0)
    ("home orbit", "transfer") => ("moon orbit", @moon.outbound, 0)
    ("moon orbit", "transfer") => ("home orbit", @moon.inbound, 0)
    ("moon orbit", "land") => ("moon", @moon.descent, @moon.gravity)
    ("moon", "liftoff") => ("moon orbit", @moon.ascent, @moon.gravity)
    else => return none
  }

  (place, cost, gravity) = leg
  Model { ..self, place, maneuver, cost, to_go: cost, gravity }
}

// The maneuver that's under way, in the replies' words.
fn Model.title(self) -> Text {
  match (@maneuver[..], @place[..]) {
    ("liftoff", "home orbit") => "liftoff from home"
    ("liftoff", _) => "liftoff from {@moon.title}"
    ("transfer", "home orbit") => "transfer home"
    ("transfer", _) => "transfer to {@moon.title}"
    (_, "home") => "landing at home"
    else => "landing on {@moon.title}"
  }
}

fn Model.phrase(self, spot: Str) -> Text {
  match spot {
    "home" => "on the ground at home"
    "home orbit" => "in home orbit"
    "moon orbit" => "in orbit around {@moon.title}"
    else => "on {@moon.title}"
  }
}

// How far the ship has got.
pub fn Model.situation(self) -> Text {
  next = @started(@next_maneuver()) else return "The crew is home. Type 'debrief'."
  if @to_go > 0 {
    return "The {@title()} has {@to_go.with_commas()} m/s to go. {@advice()}"
  }

  "The ship is {@phrase(@place)}. Next is '{next.maneuver}', which takes {next.cost.with_commas()} m/s."
    + if @is_docking_better() { " Type 'dock' first." } else { "" }
}

fn Model.advice(self) -> Text {
  var model = copy self, drops = 0
  while not model.accepts("burn") {
    is_worth_dropping = model.place == "moon" or not can_fire(model.lowest_stage())
    if not (is_worth_dropping and model.accepts("drop")) { return "Type 'debrief'." }
    drops += 1
  }

  if drops == 0 { return "Type 'burn'." }
  if drops == 1 { "Type 'drop', then 'burn'." } else { "Type 'drop' {drops} times, then 'burn'." }
}

fn can_fire(stage: [Piece]) -> Bool {
  stage.any(piece => piece.part.kind is :engine) and stage.any(piece => piece.fuel > 0)
}

// The workshop's table of stages, with single spaces between its columns.
pub fn Model.workshop_table(self) -> Text {
  var rows = List<Text>()
  for pieces in reverse @pieces.chunks_by(piece => piece.stage) {
    stage = pieces[0].stage
    mass =
      @pieces.filter(piece => piece.stage >= stage).sum(piece => piece.part.dry_mass + piece.fuel)
    (fuel, thrust) = (pieces.sum(piece => piece.fuel), pieces.sum(piece => piece.part.thrust))
    ability: Text = if can_fire(pieces) {
      "{speed_when_dry(pieces, mass).with_commas()} m/s"
    } else if thrust == 0 {
      "no engine"
    } else {
      "no fuel"
    }

    rows.push(
      "{stage} {mass.with_commas()} kg {fuel.with_commas()} kg {thrust.with_commas()} N {ability}"
    )
  }

  rows.join(" ")
}

// The debriefing's table of stages, with single spaces between its columns.
pub fn Model.stage_table(self) -> Text {
  var rows = ""
  for pieces in reverse @pieces.chunks_by(piece => piece.stage) {
    Piece { stage, spot, .. } = pieces[0]
    has_engine = pieces.any(piece => piece.part.kind is :engine)
    speed = "{(@supplied.get(stage) else 0).with_commas()} m/s"
    fuel = pieces.sum(piece => piece.fuel).with_commas()
    whereabouts: Text = match spot[..] {
      "ship" => "attached"
      "gone" => "dropped"
      else => "parked {@phrase(spot)}"
    }

    rows.add("{stage} {if has_engine { speed[..] } else { "no engine" }} {fuel} kg {whereabouts} ")
  }

  "{rows}all {@supplied.values().sum().with_commas()} m/s"
}

// Each of the methods below returns none if the rules refuse it, or else a part of the reply.

fn Model.fly(edit self, maneuver: Str) -> Text? {
  self = try @started(maneuver)
  stage = @ship()[0].stage
  engines = @lowest_stage().filter(piece => piece.part.kind is :engine)
  fuel = @lowest_stage().sum(piece => piece.fuel)
  if engines.is_empty() or fuel == 0 { return none }

  mass = @mass_where(spot => spot == "ship")
  thrust = engines.sum(engine => engine.part.thrust)
  is_low = maneuver == "land" or 3 * (@cost - @to_go) < @cost
  if is_low and thrust * 100 <= mass * @gravity { return none }

  needed = whole((F64(mass) * (1.0 - (-F64(@to_go) / exhaust_speed(engines)).exp())).ceil())
  used = min(needed, fuel)
  gained = if needed <= fuel { @to_go } else { speed_when_dry(@lowest_stage(), mass) }

  var owed = used
  for edit piece in @pieces {
    drawn = if piece.stage == stage { min(owed, piece.fuel) } else { 0 }
    piece.fuel -= drawn
    owed -= drawn
  }

  @burned += used
  @to_go -= gained
  @supplied.get_or_insert(stage, 0) += gained
  if @to_go == 0 { @places_reached.add(@place) }
  "Stage {stage} burned {used.with_commas()} kg for {gained.with_commas()} m/s"
}

fn exhaust_speed(stage: [Piece]) -> F64 {
  engines = stage.map(piece => piece.part).filter(part => part.kind is :engine)
  flow = engines.sum(engine => F64(engine.thrust) / F64(engine.exhaust_speed))
  F64(engines.sum(engine => engine.thrust)) / flow
}

// What all of a stage's fuel gives a ship of this mass.
fn speed_when_dry(stage: [Piece], mass: Int) -> Int {
  mass_ratio = F64(mass) / F64(mass - stage.sum(piece => piece.fuel))
  whole((exhaust_speed(stage) * mass_ratio.ln()).floor())
}

fn whole(number: F64) -> Int { number.to_int() else panic("it's out of range") }

// Moves some of the ship's stages to another spot.
fn Model.leave(edit self, spot: Str, is_leaving: fn(Int) -> Bool) -> Text? {
  if not @ship().any(piece => is_leaving(piece.stage)) { return none }
  for edit piece in @pieces {
    if piece.spot == "ship" and is_leaving(piece.stage) { piece.spot = spot }
  }

  if @ship().any(piece => piece.part.kind is :cabin) { @ship_now() } else { none }
}

fn Model.ship_now(self) -> Text { "with stage {@ship()[0].stage} lowest" }

fn Model.park(edit self, side: Str, stage: Int) -> Text? {
  if @to_go > 0 or @is_home_again() or not @ship().any(piece => piece.stage == stage) {
    return none
  }

  @leave(@place, other => if side == "above" { other > stage } else { other < stage })
}

fn Model.dock(edit self) -> Text? {
  place = copy @place
  if @to_go > 0 or @is_home_again() or not @pieces.any(piece => piece.spot == place) { return none }
  for edit piece in @pieces {
    if piece.spot == place { piece.spot = "ship" }
  }

  @ship_now()
}

pub fn Model.run(edit self, line: Str) -> Text? {
  lowest = @ship()[0].stage
  match line.words().list() {
    ["drop"] => @leave("gone", stage => stage == lowest)
    ["dock"] => @dock()
    ["burn"] => @fly(@next_maneuver())
    ["park", side, stage] => @park(side, try stage.to_int())
    [maneuver] => @fly(maneuver)
    else => none  // These try to change the design.
  }
}

// Carries out a line, unless the rules refuse it.
pub fn Model.accepts(edit self, line: Str) -> Bool {
  var next = copy self
  if next.run(line) is none { return false }
  self = next
  true
}

// ## The forecast, as NOTES.md describes it

data Stop { reason: Text, is_too_weak: Bool, missing: Int, has_orbited: Bool }

// Why `burn` is refused, and what the trip takes from here.
fn Model.stop(self) -> Stop {
  stuck = @started(@next_maneuver()) else panic("the ship isn't home")
  thrust = @lowest_stage().sum(piece => piece.part.thrust)
  is_too_weak = thrust > 0 and @lowest_stage().any(piece => piece.fuel > 0)
  reason = if is_too_weak {
    weight = @mass_where(spot => spot == "ship") * stuck.gravity / 100
    "Stage {@ship()[0].stage} is too weak for the {stuck.title()}: "
      + "{thrust.with_commas()} N against a weight of {weight.with_commas()} N."
  } else {
    @why_nothing_fires("for the last {stuck.to_go.with_commas()} m/s of the {stuck.title()}.")
  }

  Stop {
    reason,
    is_too_weak,
    missing: @rest_of_trip(),
    has_orbited: @places_reached.has("home orbit"),
  }
}

fn Model.why_nothing_fires(self, ending: Str) -> Text {
  engines = @pieces.filter(piece => piece.part.kind is :engine)
  if engines.is_empty() { return "The ship has no engine." }
  fueled = @ship().filter(piece => piece.fuel > 0).map(piece => piece.stage)
  stage = fueled.min() else return "The engines have no fuel {ending}"
  if engines.all(engine => engine.stage != stage) {
    "Stage {stage} has fuel but no engine {ending}"
  } else {
    "Stage {stage} is above the cabin, so it can't fire {ending}"
  }
}

pub fn Model.rest_of_trip(self) -> Int {
  var total = 0, ahead = copy self
  while ahead.started(ahead.next_maneuver()) is some(next) {
    total += next.to_go
    ahead = Model { ..next, to_go: 0, burned: 1 }
  }

  total
}

// Types `burn` until the crew is home, and `drop` when that's refused. Wherever it arrives and
// could dock, it tries both ways, first without. Returns how each try ends, which is none if it
// gets home.
fn Model.endings(take self, may_dock_here: Bool = true) -> List<Stop?> {
  var model = self, weak_landers = List<Stop>(), after_docking = List<Stop?>()
  var has_arrived = may_dock_here
  while not model.is_home_again() {
    var docked = copy model
    if has_arrived and docked.accepts("dock") { after_docking = docked.endings() + after_docking }
    has_arrived = model.accepts("burn")
    if has_arrived { continue }

    if model.drop_or_stop(edit weak_landers) is some(stop) { return [some(stop)] + after_docking }
  }

  [none] + after_docking
}

pub fn Model.is_docking_better(self) -> Bool {
  var docked = copy self
  docked.accepts("dock")
    and least_missing(docked.endings()) < least_missing(@endings(may_dock_here: false))
}

fn least_missing(endings: [Stop?]) -> Int {
  endings.map(ending => ending?.missing else 0).sorted()[0]
}

// What's done once `burn` has been refused. Returns none if it drops a stage and goes on.
fn Model.drop_or_stop(edit self, edit weak_landers: List<Stop>) -> Stop? {
  stop = @stop()
  is_landing = @started(@next_maneuver())?.place == "moon"
  if is_landing and stop.is_too_weak { weak_landers.push(stop) }
  if (is_landing or not stop.is_too_weak) and @accepts("drop") { return none }

  // A weak stage is only named if the ship got no farther after it.
  weak_landers.first_where(weak => weak.missing == stop.missing) else stop
}

// Tries every maneuver with each stage that's attached or parked here, as a ship by itself.
fn Model.is_stranded(self) -> Bool {
  at_hand = @pieces.filter(piece => piece.spot == "ship" or (@to_go == 0 and piece.spot == @place))
  for stage in at_hand.chunks_by(piece => piece.stage) {
    var alone = Model { ..self, pieces: stage.map(piece => Piece { ..piece, spot: "ship" }) }
    for maneuver in ["liftoff", "transfer", "land"] {
      if alone.accepts(maneuver) { return false }
    }
  }

  true
}

// The debriefing's last paragraph, but for any advice to dock.
pub fn Model.verdict(self) -> Text {
  moon = @moon.title
  if @is_home_again() {
    if @places_reached.has("moon") { return "It worked! The ship landed on {moon} and came home." }
    if not @places_reached.has("moon orbit") {
      return "The ship came home without reaching {moon}."
    }

    return "The ship circled {moon} and came home, but didn't land there."
  }

  has_turned_back = not @places_reached.has("moon")
    and (@maneuver[..], @place[..]) is ("transfer", "home orbit") | ("land", "home")
  if_it_gets_home: Text = if has_turned_back {
    "The ship can get home, but it turned back without landing on {moon}."
  } else {
    "Nothing has fallen short. The ship has what it takes to finish the trip."
  }

  var stops = List<Stop>()
  for ending in @endings() { stops.push(ending else return if_it_gets_home) }

  best = stops.sorted_by(stop => stop.missing)[0]
  heading = if @is_stranded() {
    "The design fell short."
  } else {
    "The design will fall short, if you fly on stage by stage and park nothing more."
  }

  "{heading}\n{best.reason}\nFrom there, the rest of the trip takes {best.missing.with_commas()} m/s."
}

// ## The plan, as NOTES.md describes it

// `park` is the command, or is empty. `stop` is none if the ship gets home.
data Flight { park: Text, commands: List<Text>, stop: Stop?, to_spare: Int = 0 }

fn Flight.missing(self) -> Int { @stop?.missing else 0 }

fn Flight.outcome(self) -> Text {
  stop = @stop else return "home with {@to_spare.with_commas()} m/s to spare."
  "{stop.missing.with_commas()} m/s short."
}

// Flies one way from the pad. Returns none if its `park` is refused.
fn Model.flight(take self, park: Str) -> Flight? {
  var model = self, weak_landers = List<Stop>()
  var typed: List<Text> = ["mission {model.moon.name}"], up_to_last_burn = 1
  while not model.is_home_again() {
    line: Text = if model.to_go > 0 { "burn" } else { model.next_maneuver() }
    if model.accepts(line) {
      typed.push(line)
      up_to_last_burn = typed.size
      if park != "" and model.place == "moon orbit" and model.to_go == 0 {
        in_orbit: Str = if model.maneuver == "transfer" { park } else { "dock" }
        if not model.accepts(in_orbit) { return none }
        typed.push(in_orbit)
      }
    } else if model.drop_or_stop(edit weak_landers) is some(stop) {
      return Flight { park, commands: typed[..up_to_last_burn], stop }
    } else {
      typed.push("drop")
    }
  }

  Flight { park, commands: typed, stop: none, to_spare: model.to_spare() }
}

fn Model.to_spare(take self) -> Int {
  var model = self, total = 0
  loop {
    stage = model.lowest_stage()
    if can_fire(stage) {
      total += speed_when_dry(stage, model.mass_where(spot => spot == "ship"))
    }

    if not model.accepts("drop") { return total }
  }
}

fn best_flight(parts: [Part], moon: Moon) -> Flight {
  model = Model(parts, moon)
  var best = model.flight("") else panic("nothing is parked")
  if best.stop is some(stop) and stop.missing > model.rest_of_trip() - 9_400 - moon.outbound {
    return best  // It never arrives, so there's nowhere to park.
  }

  for stage in 1..=model.pieces[parts.size - 1].stage {
    for side in ["above", "below"] {
      other = model.flight("park {side} {stage}") else continue
      if other.missing() < best.missing() or other.to_spare > best.to_spare { best = other }
    }
  }

  best
}

// Asks of every part and every slot whether it's one of the edits, and gives each edited ship.
fn Model.edits(self) -> List<(Text, List<Part>)> {
  parts = @pieces.map(piece => piece.part)
  var edits = List<(Text, List<Part>)>()
  for index, piece in @pieces {
    if piece.part.kind is :tank | :engine {
      edits.push(("remove {index + 1}", parts[..index] + parts[index + 1..]))
    }

    is_bottom = index == 0 or parts[index - 1] is :separator
    engines_from_here =
      @pieces[index..].count(other => other.stage == piece.stage and other.part.kind is :engine)
    is_highest_engine = piece.part.kind is :engine and engines_from_here == 1
    for part in Part.all {
      at = match part.kind {
        :engine if is_bottom => index
        :tank if is_highest_engine => index + 1
        else => continue
      }

      edits.push(("insert {at + 1} {part.name}", parts[..at] + [part] + parts[at..]))
    }
  }

  edits.filter(((_, ship)) => ship.size <= 200)
}

fn Model.best_edit(self, missing: Int) -> Text {
  var helpful = List<((Int, Int, Int), Text)>()
  for (line, ship) in @edits() {
    flight = best_flight(ship, @moon)
    if flight.missing() >= missing { continue }
    slot = line.words().get(1)?.to_int() else panic("an edit names a slot")
    mass = ship.sum(part => part.dry_mass + part.fuel)
    helpful.push(((flight.missing(), mass, slot), "After '{line}': {flight.outcome()}"))
  }

  helpful.sorted().first()?.1 else "Adding or removing one tank or engine wouldn't help."
}

pub fn expected_plan(parts: [Part], moon: Moon) -> Text {
  model = Model(parts, moon)
  plain = model.flight("") else panic("nothing is parked")
  best = best_flight(parts, moon)
  var plan = "Parking nothing: {plain.outcome()}\n"
  if best.park != "" {
    plan.add("With '{best.park}' at {moon.title}: {best.outcome()}\n")
  }

  if best.stop is some(stop) { plan.add("{stop.reason}\n") }
  if best.stop?.has_orbited == true and model.pieces.any(piece => piece.stage == 2) {
    plan.add("Other ways, such as parking in home orbit or not docking, weren't tried.\n")
  }

  plan.add("To fly it: {best.commands.join(", ")}")
  if best.stop is some(stop) and model.pieces.all(piece => piece.stage <= 12) {
    plan.add("\n{model.best_edit(stop.missing)}")
  }

  plan
}
