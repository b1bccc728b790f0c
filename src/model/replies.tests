// What the replies should say of the model's mission.
import ./forecast { Stop, endings_of, is_docking_better, is_stranded }
import ./mission { Model, Piece, can_fire, speed_when_dry }

pub fn mass_budget(model: Model) -> Text {
  attached = model.mass_where(spot => spot == "ship").with_commas()
  parked = model.mass_where(spot => spot is not "ship" | "gone").with_commas()
  dropped = model.mass_where(spot => spot == "gone").with_commas()
  total = model.pieces.sum(piece => piece.part.dry_mass + piece.part.fuel).with_commas()
  "{attached} attached + {parked} parked + {dropped} dropped + {model.burned.with_commas()} burned = {total} kg"
}

// How far the ship has got.
pub fn situation(model: Model) -> Text {
  next = model.started(model.next_maneuver()) else return "The crew is home. Type 'debrief'."
  if model.to_go > 0 {
    return "The {model.title()} has {model.to_go.with_commas()} m/s to go. {advice(model)}"
  }

  "The ship is {phrase(model, model.place)}. Next is '{next.maneuver}', which takes {next.cost.with_commas()} m/s."
    + if is_docking_better(model) { " Type 'dock' first." } else { "" }
}

fn advice(start: Model) -> Text {
  var model = copy start, drops = 0
  while not model.accepts("burn") {
    is_worth_dropping = model.place == "moon" or not can_fire(model.lowest_stage())
    if not (is_worth_dropping and model.accepts("drop")) { return "Type 'debrief'." }
    drops += 1
  }

  if drops == 0 { return "Type 'burn'." }
  if drops == 1 { "Type 'drop', then 'burn'." } else { "Type 'drop' {drops} times, then 'burn'." }
}

fn phrase(model: Model, spot: Str) -> Text {
  match spot {
    "home" => "on the ground at home"
    "home orbit" => "in home orbit"
    "moon orbit" => "in orbit around {model.moon.title}"
    else => "on {model.moon.title}"
  }
}

// The workshop's table of stages, with single spaces between its columns.
pub fn workshop_table(model: Model) -> Text {
  var rows = List<Text>()
  for pieces in reverse model.pieces.chunks_by(piece => piece.stage) {
    stage = pieces[0].stage
    mass = model.pieces
      .filter(piece => piece.stage >= stage)
      .sum(piece => piece.part.dry_mass + piece.fuel)
    (fuel, thrust) = (pieces.sum(piece => piece.fuel), pieces.sum(piece => piece.part.thrust))
    ability: Text = if can_fire(pieces) {
      "{speed_when_dry(pieces, mass).with_commas()} m/s"
    } else if thrust == 0 {
      "no engine"
    } else {
      "no fuel"
    }

    rows.push(
      "{stage} {mass.with_commas()} kg {fuel.with_commas()} kg {thrust.with_commas()} N {ability}"
    )
  }

  rows.join(" ")
}

// The debriefing's table of stages, with single spaces between its columns.
pub fn stage_table(model: Model) -> Text {
  var rows = ""
  for pieces in reverse model.pieces.chunks_by(piece => piece.stage) {
    Piece { stage, spot, .. } = pieces[0]
    has_engine = pieces.any(piece => piece.part.kind is :engine)
    speed = "{(model.supplied.get(stage) else 0).with_commas()} m/s"
    fuel = pieces.sum(piece => piece.fuel).with_commas()
    whereabouts: Text = match spot[..] {
      "ship" => "attached"
      "gone" => "dropped"
      else => "parked {phrase(model, spot)}"
    }

    rows.add("{stage} {if has_engine { speed[..] } else { "no engine" }} {fuel} kg {whereabouts} ")
  }

  "{rows}all {model.supplied.values().sum().with_commas()} m/s"
}

// The debriefing's last paragraph, but for any advice to dock.
pub fn verdict(model: Model) -> Text {
  moon = model.moon.title
  if model.is_home_again() {
    if model.places_reached.has("moon") {
      return "It worked! The ship landed on {moon} and came home."
    }

    if not model.places_reached.has("moon orbit") {
      return "The ship came home without reaching {moon}."
    }

    return "The ship circled {moon} and came home, but didn't land there."
  }

  has_turned_back = not model.places_reached.has("moon")
    and (model.maneuver[..], model.place[..]) is ("transfer", "home orbit") | ("land", "home")
  if_it_gets_home: Text = if has_turned_back {
    "The ship can get home, but it turned back without landing on {moon}."
  } else {
    "Nothing has fallen short. The ship has what it takes to finish the trip."
  }

  var stops = List<Stop>()
  for ending in endings_of(model) { stops.push(ending else return if_it_gets_home) }

  best = stops.sorted_by(stop => stop.missing)[0]
  heading = if is_stranded(model) {
    "The design fell short."
  } else {
    "The design will fall short, if you fly on stage by stage and park nothing more."
  }

  "{heading}\n{best.reason}\nFrom there, the rest of the trip takes {best.missing.with_commas()} m/s."
}
