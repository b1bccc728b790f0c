// Random and generated missions, flown beside the model.
import random
import ./catalog { Part }
import ./draws { random_line, random_ship }
import ./model/mission { Model }
import ./promises
import ./route { Moon }
import ./ships { five_roc_booster, parts_of }
import ./side_by_side { expect_same_state, on_the_pad, type_into_both }
import ./transcript { notebook_after, say }

test "random missions agree with the model, and a refusal changes nothing" {
  set_time_limit(120s)
  var rng = random.new(1), finished = Set<(Text, Text, Bool)>(), dockings = 0
  for _ in 0..300 {
    (parts, moon) = (random_ship(edit rng), Moon.all[rng.below(Moon.all.size)])
    var (notebook, model) = on_the_pad(parts, moon)
    for _ in 0..80 {
      line = random_line(edit rng, model)
      burned = model.burned
      if not type_into_both(edit notebook, edit model, line) { continue }
      if line == "dock" { dockings += 1 }
      if model.burned > burned and model.to_go == 0 {
        finished.add((model.maneuver, model.place, line == "burn"))
      }
    }
  }

  // The missions finished all six legs, both by name and by `burn`, or the test would say little.
  expect finished.size == 12
  expect dockings > 100
}

// Random missions seldom leave a stage in each orbit, and then run low on the way back.
test "the forecast agrees with the model, whatever is waiting in each orbit" {
  set_time_limit(120s)
  small_stages: List<List<Part>> = [
    [:wren, :flask, :pod],
    [:wren, :flask, :flask, :pod],
    [:wren, :flask, :flask, :flask, :pod, :pod, :pod],
    [:wren, :flask, :capsule],
    [:wren, :flask, :habitat],
    [:habitat, :habitat],
  ]
  var parts = parts_of("{five_roc_booster} moth barrel barrel barrel")
  for _ in 0..3 {
    parts += [Part.separator] + small_stages[each(0..small_stages.size)]
  }

  var (notebook, model) = on_the_pad(parts, :pip)
  to_pip = ["burn", "drop", "burn", "drop", "park above 5", "burn", "drop", "park above 4"]
  for line in to_pip { expect type_into_both(edit notebook, edit model, line) }
  for line in ["burn", "burn", "burn", "dock", "drop", "burn"] {
    _ = type_into_both(edit notebook, edit model, line)
  }
}

// Random missions seldom stop partway down, with a stage that's too weak behind them.
test "the forecast is what flying on leaves, whatever is stacked on a tug" {
  set_time_limit(120s)
  upper_stages: List<List<Part>> = [
    [:moth, :flask],
    [:wren, :drum],
    [:finch, :flask],
    [:finch, :drum],
    [:finch],
    [:flask],
  ]
  var parts = parts_of("{five_roc_booster} moth barrel barrel")
  for _ in 0..3 {
    parts += [Part.separator] + upper_stages[each(0..upper_stages.size)]
  }

  var (notebook, model) = on_the_pad(parts + [each(Part.pod, Part.capsule)], each(Moon.all))
  promises.expect_figure_is_what_is_left(notebook, model.moon.round_trip_cost())
}

// What generated ships and commands can reach is shallow, but odd.
type GeneratedCommand =
  | burn
  | liftoff
  | land
  | transfer
  | drop
  | dock
  | park_above(u8)
  | park_below(u8)

test "any ship can be shown, flown and debriefed, and agrees with the model" (
  parts: List<Part>,
  moon: Moon,
  commands: List<GeneratedCommand>,
) {
  var notebook = notebook_after(["add pod"])
  for part in parts { _ = say(edit notebook, "insert 1 {part.name}") }
  expect say(edit notebook, "show").contains("To build it again")
  expect say(edit notebook, "mission {moon.name}").starts_with("Mission to")

  var model = Model(parts.first_items(199).reversed() + [:pod], moon)
  expect_same_state(edit notebook, model)
  for command in commands {
    _ = type_into_both(edit notebook, edit model, match command {
      :park_above(number) => "park above {number}"
      :park_below(number) => "park below {number}"
      else => "{command.name}"
    })

    expect say(edit notebook, "show").contains(" burned = ")
    expect say(edit notebook, "debrief").starts_with("Debriefing")
  }
}
