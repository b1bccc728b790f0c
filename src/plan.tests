import ./transcript { notebook_after, say }

const pip_ship = "condor silo silo separator heron barrel barrel separator wren drum pod"

fn plan_for(ship: Str, moon: Str) -> List<Text> {
  var notebook = notebook_after(["add {ship}"])
  say(edit notebook, "plan {moon}").lines().map(line => copy line)
}

test "a plan says how short a ship falls, and why" {
  expect plan_for(pip_ship, "pip") == [
    "Parking nothing: 825 m/s short.",
    "The engines have no fuel for the last 325 m/s of the liftoff from Pip.",
  ]
  expect plan_for("heron silo pod", "pip") == [
    "Parking nothing: 14,200 m/s short.",
    "Stage 1 is too weak for the liftoff from home: 600,000 N against a weight of 615,087 N.",
  ]
}

test "a ship that gets home is told what it has to spare" {
  expect plan_for(
    "heron condor silo silo silo separator heron barrel barrel separator wren drum pod",
    "pip",
  ) == ["Parking nothing: home with 68 m/s to spare."]
}

test "a plan is refused whenever a mission would be" {
  var notebook = notebook_after(["add heron barrel"])
  expect say(edit notebook, "plan pip")
    == "Refused: the crew needs a cabin on the ship that you fly."
  _ = say(edit notebook, "add pod")
  expect say(edit notebook, "plan") == "Refused: write that as 'plan MOON'."
  expect say(edit notebook, "plan mars") == "Refused: there's no moon called 'mars'. Try 'moons'."
  _ = say(edit notebook, "mission pip")
  expect say(edit notebook, "plan pip")
    == "Refused: you can't do that during a mission. Type 'workshop' to end it."
}

test "asking for a plan changes nothing" {
  var notebook = notebook_after(["add heron barrel pod"])
  page = say(edit notebook, "show")
  expect say(edit notebook, "PLAN Pip").starts_with("Parking nothing: ")
  expect notebook.prompt() == "workshop> "
  expect say(edit notebook, "show") == page
}

test "help lists the command" {
  var notebook = notebook_after([])
  expect say(edit notebook, "help").contains("\nplan MOON ")
}
