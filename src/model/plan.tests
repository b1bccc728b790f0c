// The model of a plan, written from README.md and NOTES.md.
import /src/catalog { Part }
import /src/route { Moon }
import ./forecast { Stop, drop_or_stop, rest_of_trip }
import ./mission { Model, can_fire, speed_when_dry }

// `park` is the command, or is empty. `stop` is none if the ship gets home.
data Flight { park: Text, commands: List<Text>, stop: Stop?, to_spare: Int = 0 }

fn Flight.missing(self) -> Int { @stop?.missing else 0 }

fn Flight.outcome(self) -> Text {
  stop = @stop else return "home with {@to_spare.with_commas()} m/s to spare."
  "{stop.missing.with_commas()} m/s short."
}

// Flies one way from the pad. Returns none if its `park` is refused.
fn fly_way(start: Model, park: Str) -> Flight? {
  var model = copy start, weak_landers = List<Stop>()
  var typed: List<Text> = ["mission {model.moon.name}"], up_to_last_burn = 1
  while not model.is_home_again() {
    line: Text = if model.to_go > 0 { "burn" } else { model.next_maneuver() }
    if model.accepts(line) {
      typed.push(line)
      up_to_last_burn = typed.size
      if park != "" and model.place == "moon orbit" and model.to_go == 0 {
        in_orbit: Str = if model.maneuver == "transfer" { park } else { "dock" }
        if not model.accepts(in_orbit) { return none }
        typed.push(in_orbit)
      }
    } else if drop_or_stop(edit model, edit weak_landers) is some(stop) {
      return Flight { park, commands: typed[..up_to_last_burn], stop }
    } else {
      typed.push("drop")
    }
  }

  Flight { park, commands: typed, stop: none, to_spare: speed_to_spare(model) }
}

fn speed_to_spare(start: Model) -> Int {
  var model = copy start, total = 0
  loop {
    stage = model.lowest_stage()
    if can_fire(stage) {
      total += speed_when_dry(stage, model.mass_where(spot => spot == "ship"))
    }

    if not model.accepts("drop") { return total }
  }
}

fn best_flight(parts: [Part], moon: Moon) -> Flight {
  model = Model(parts, moon)
  var best = fly_way(model, "") else panic("nothing is parked")
  if best.stop is some(stop) and stop.missing > rest_of_trip(model) - 9_400 - moon.outbound {
    return best  // It never arrives, so there's nowhere to park.
  }

  for stage in 1..=model.pieces[parts.size - 1].stage {
    for side in ["above", "below"] {
      other = fly_way(model, "park {side} {stage}") else continue
      if other.missing() < best.missing() or other.to_spare > best.to_spare { best = other }
    }
  }

  best
}

// Asks of every part and every slot whether it's one of the edits, and gives each edited ship.
fn edits_of(model: Model) -> List<(Text, List<Part>)> {
  parts = model.pieces.map(piece => piece.part)
  var edits = List<(Text, List<Part>)>()
  for index, piece in model.pieces {
    if piece.part.kind is :tank | :engine {
      edits.push(("remove {index + 1}", parts[..index] + parts[index + 1..]))
    }

    is_bottom = index == 0 or parts[index - 1] is :separator
    engines_from_here = model.pieces[index..].count(
      other => other.stage == piece.stage and other.part.kind is :engine
    )
    is_highest_engine = piece.part.kind is :engine and engines_from_here == 1
    for part in Part.all {
      at = match part.kind {
        :engine if is_bottom => index
        :tank if is_highest_engine => index + 1
        else => continue
      }

      edits.push(("insert {at + 1} {part.name}", parts[..at] + [part] + parts[at..]))
    }
  }

  edits.filter(((_, ship)) => ship.size <= 200)
}

fn best_edit(model: Model, missing: Int) -> Text {
  var helpful = List<((Int, Int, Int), Text)>()
  for (line, ship) in edits_of(model) {
    flight = best_flight(ship, model.moon)
    if flight.missing() >= missing { continue }
    slot = line.words().get(1)?.to_int() else panic("an edit names a slot")
    mass = ship.sum(part => part.dry_mass + part.fuel)
    helpful.push(((flight.missing(), mass, slot), "After '{line}': {flight.outcome()}"))
  }

  helpful.sorted().first()?.1 else "Adding or removing one tank or engine wouldn't help."
}

pub fn expected_plan(parts: [Part], moon: Moon) -> Text {
  model = Model(parts, moon)
  plain = fly_way(model, "") else panic("nothing is parked")
  best = best_flight(parts, moon)
  var plan = "Parking nothing: {plain.outcome()}\n"
  if best.park != "" {
    plan.add("With '{best.park}' at {moon.title}: {best.outcome()}\n")
  }

  if best.stop is some(stop) { plan.add("{stop.reason}\n") }
  if best.stop?.has_orbited == true and model.pieces.any(piece => piece.stage == 2) {
    plan.add("Other ways, such as parking in home orbit or not docking, weren't tried.\n")
  }

  plan.add("To fly it: {best.commands.join(", ")}")
  if best.stop is some(stop) and model.pieces.all(piece => piece.stage <= 12) {
    plan.add("\n{best_edit(model, stop.missing)}")
  }

  plan
}
