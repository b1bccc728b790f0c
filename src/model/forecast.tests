// The model of the forecast, written from NOTES.md: how a mission ends if it's flown on.
import ./mission { Model, Piece }

pub data Stop { reason: Text, is_too_weak: Bool, missing: Int, has_orbited: Bool }

// Why `burn` is refused, and what the trip takes from here.
fn stop_of(model: Model) -> Stop {
  stuck = model.started(model.next_maneuver()) else panic("the ship isn't home")
  thrust = model.lowest_stage().sum(piece => piece.part.thrust)
  is_too_weak = thrust > 0 and model.lowest_stage().any(piece => piece.fuel > 0)
  reason = if is_too_weak {
    weight = model.mass_where(spot => spot == "ship") * stuck.gravity / 100
    "Stage {model.ship()[0].stage} is too weak for the {stuck.title()}: "
      + "{thrust.with_commas()} N against a weight of {weight.with_commas()} N."
  } else {
    why_nothing_fires(model, "for the last {stuck.to_go.with_commas()} m/s of the {stuck.title()}.")
  }

  Stop {
    reason,
    is_too_weak,
    missing: rest_of_trip(model),
    has_orbited: model.places_reached.has("home orbit"),
  }
}

fn why_nothing_fires(model: Model, ending: Str) -> Text {
  engines = model.pieces.filter(piece => piece.part.kind is :engine)
  if engines.is_empty() { return "The ship has no engine." }
  fueled = model.ship().filter(piece => piece.fuel > 0).map(piece => piece.stage)
  stage = fueled.min() else return "The engines have no fuel {ending}"
  if engines.all(engine => engine.stage != stage) {
    "Stage {stage} has fuel but no engine {ending}"
  } else {
    "Stage {stage} is above the cabin, so it can't fire {ending}"
  }
}

pub fn rest_of_trip(model: Model) -> Int {
  var total = 0, ahead = copy model
  while ahead.started(ahead.next_maneuver()) is some(next) {
    total += next.to_go
    ahead = Model { ..next, to_go: 0, burned: 1 }
  }

  total
}

// Types `burn` until the crew is home, and `drop` when that's refused. Wherever it arrives and
// could dock, it tries both ways, first without. Returns how each try ends, which is none if it
// gets home.
pub fn endings_of(start: Model, may_dock_here: Bool = true) -> List<Stop?> {
  var model = copy start, weak_landers = List<Stop>(), after_docking = List<Stop?>()
  var has_arrived = may_dock_here
  while not model.is_home_again() {
    var docked = copy model
    if has_arrived and docked.accepts("dock") { after_docking = endings_of(docked) + after_docking }
    has_arrived = model.accepts("burn")
    if has_arrived { continue }

    if drop_or_stop(edit model, edit weak_landers) is some(stop) {
      return [some(stop)] + after_docking
    }
  }

  [none] + after_docking
}

pub fn is_docking_better(model: Model) -> Bool {
  var docked = copy model
  docked.accepts("dock")
    and least_missing(endings_of(docked)) < least_missing(endings_of(model, may_dock_here: false))
}

fn least_missing(endings: [Stop?]) -> Int {
  endings.map(ending => ending?.missing else 0).sorted()[0]
}

// What's done once `burn` has been refused. Returns none if it drops a stage and goes on.
pub fn drop_or_stop(edit model: Model, edit weak_landers: List<Stop>) -> Stop? {
  stop = stop_of(model)
  is_landing = model.started(model.next_maneuver())?.place == "moon"
  if is_landing and stop.is_too_weak { weak_landers.push(stop) }
  if (is_landing or not stop.is_too_weak) and model.accepts("drop") { return none }

  // A weak stage is only named if the ship got no farther after it.
  weak_landers.first_where(weak => weak.missing == stop.missing) else stop
}

// Tries every maneuver with each stage that's attached or parked here, as a ship by itself.
pub fn is_stranded(model: Model) -> Bool {
  at_hand = model.pieces.filter(
    piece => piece.spot == "ship" or (model.to_go == 0 and piece.spot == model.place)
  )
  for stage in at_hand.chunks_by(piece => piece.stage) {
    var alone = Model { ..model, pieces: stage.map(piece => Piece { ..piece, spot: "ship" }) }
    for maneuver in ["liftoff", "transfer", "land"] {
      if alone.accepts(maneuver) { return false }
    }
  }

  true
}
