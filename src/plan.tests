import ./ships { one_roc_booster, pip_ship, top_heavy_ship, tug_ship }
import ./transcript { notebook_after, say }

const mother_ship = "roc tower separator heron silo separator moth barrel separator wren drum pod separator wren flask capsule"

const other_ways = "Other ways, such as parking in home orbit or not docking, weren't tried."

fn plan_after(lines: [Text], moon: Str) -> List<Text> {
  var notebook = notebook_after(lines)
  say(edit notebook, "plan {moon}").lines().map(line => copy line)
}

fn plan_for(ship: Str, moon: Str) -> List<Text> { plan_after(["add {ship}"], moon) }

test "a plan says how short a ship falls, why, and what helps most, until it gets home" {
  expect plan_for(pip_ship, "pip") == [
    "Parking nothing: 825 m/s short.",
    "The engines have no fuel for the last 325 m/s of the liftoff from Pip.",
    other_ways,
    "To fly it: mission pip, liftoff, drop, burn, transfer, drop, burn, land, liftoff",
    "After 'insert 2 silo': 113 m/s short.",
  ]
  expect plan_after(["add {pip_ship}", "insert 2 silo"], "pip") == [
    "Parking nothing: 113 m/s short.",
    "The engines have no fuel for the last 13 m/s of the transfer home.",
    other_ways,
    "To fly it: mission pip, liftoff, drop, burn, transfer, drop, burn, land, liftoff, transfer",
    "After 'insert 1 heron': home with 68 m/s to spare.",
  ]
  expect plan_after(["add {pip_ship}", "insert 2 silo", "insert 1 heron"], "pip") == [
    "Parking nothing: home with 68 m/s to spare.",
    "To fly it: mission pip, liftoff, drop, burn, transfer, drop, burn, land, liftoff, transfer, land",
  ]

  // This edit leaves more to spare, but wasn't named, since it makes a heavier ship.
  expect plan_after(["add {pip_ship}", "insert 2 silo", "insert 7 barrel"], "pip")[0]
    == "Parking nothing: home with 272 m/s to spare."
}

test "a ship that can't leave the pad is helped off it, and then no one edit helps" {
  expect plan_for("heron silo pod", "pip") == [
    "Parking nothing: 14,200 m/s short.",
    "Stage 1 is too weak for the liftoff from home: 600,000 N against a weight of 615,087 N.",
    "To fly it: mission pip",
    "After 'insert 1 wren': 4,927 m/s short.",
  ]
  expect plan_after(["add heron silo pod", "insert 1 wren"], "pip") == [
    "Parking nothing: 4,927 m/s short.",
    "The engines have no fuel for the last 127 m/s of the liftoff from home.",
    "To fly it: mission pip, liftoff",
    "Adding or removing one tank or engine wouldn't help.",
  ]
}

test "what helps most may be to take a part out" {
  expect plan_for("heron wren barrel barrel barrel barrel pod", "pip") == [
    "Parking nothing: 5,495 m/s short.",
    "The engines have no fuel for the last 695 m/s of the liftoff from home.",
    "To fly it: mission pip, liftoff",
    "After 'remove 2': 5,382 m/s short.",
  ]
}

test "edits are only tried on a ship of 12 stages or fewer" {
  expect plan_for("heron barrel{" separator".repeat(11)} pod", "pip").last()
    == "After 'insert 2 barrel': 7,327 m/s short."
  expect plan_for("heron barrel{" separator".repeat(12)} pod", "pip").last()
    == "To fly it: mission pip, liftoff"
}

test "no part is suggested for a ship that has no room for it" {
  expect plan_for("heron barrel{" pod".repeat(197)}", "pip").last()
    == "After 'insert 1 condor': 13,999 m/s short."
  expect plan_for("heron barrel{" pod".repeat(198)}", "pip").last()
    == "Adding or removing one tank or engine wouldn't help."
}

test "a tug waits in orbit" {
  commands = "mission luma, liftoff, drop, burn, drop, burn, transfer, park below 4, land, liftoff, dock, transfer, land"
  expect plan_for(tug_ship, "luma") == [
    "Parking nothing: 894 m/s short.",
    "With 'park below 4' at Luma: home with 845 m/s to spare.",
    "To fly it: {commands}",
  ]

  var notebook = notebook_after(["add {tug_ship}"])
  for line in commands.split_text(", ") {
    expect not say(edit notebook, line).starts_with("Refused")
  }

  expect say(edit notebook, "debrief")
    .ends_with("It worked! The ship landed on Luma and came home.")
}

test "a mother ship on top waits in orbit, and the cause is that way's" {
  expect plan_for(mother_ship, "luma") == [
    "Parking nothing: 2,892 m/s short.",
    "With 'park above 4' at Luma: 529 m/s short.",
    "The engines have no fuel for the last 429 m/s of the transfer home.",
    other_ways,
    "To fly it: mission luma, liftoff, drop, burn, drop, burn, transfer, park above 4, land, drop, burn, liftoff, dock, transfer, drop, burn",
    "After 'insert 2 tower': home with 29 m/s to spare.",
  ]
}

test "a ship that's called short, but gets home by not docking, is warned of other ways" {
  to_orbit = "mission luma, liftoff, drop, burn, transfer, park above 3, land, drop, burn, liftoff"
  expect plan_for(top_heavy_ship, "luma") == [
    "Parking nothing: 2,534 m/s short.",
    "With 'park above 3' at Luma: 637 m/s short.",
    "Stage 4 has fuel but no engine for the last 537 m/s of the transfer home.",
    other_ways,
    "To fly it: {to_orbit}, dock, transfer",
    "After 'insert 15 moth': 157 m/s short.",
  ]

  var notebook = notebook_after(["add {top_heavy_ship}", "{to_orbit}, transfer, land"])
  expect say(edit notebook, "debrief")
    .ends_with("It worked! The ship landed on Luma and came home.")
}

test "other ways are only mentioned to a ship of two stages or more that reaches home orbit" {
  for (ship, cause, is_warned) in [
    ("roc tower tower separator pod", "liftoff from home.", false),
    ("heron heron heron heron heron tower pod", "transfer to Pip.", false),
    ("heron heron heron heron heron tower pod separator", "transfer to Pip.", false),
    ("heron heron heron heron heron tower separator pod", "transfer to Pip.", true),
  ] {
    plan = plan_for(ship, "pip")
    expect plan[1].ends_with(cause) and plan.has(other_ways) == is_warned
  }
}

test "of two ways that get home, the best has more to spare" {
  ship = "roc tower separator heron silo separator moth barrel separator wren drum pod"
  expect plan_for(ship, "pip") == [
    "Parking nothing: home with 6,209 m/s to spare.",
    "With 'park below 4' at Pip: home with 6,749 m/s to spare.",
    "To fly it: mission pip, liftoff, drop, burn, drop, burn, transfer, park below 4, land, liftoff, dock, transfer, land",
  ]
}

test "a plan is refused whenever a mission would be" {
  var notebook = notebook_after(["add heron barrel"])
  expect say(edit notebook, "plan pip")
    == "Refused: the crew needs a cabin on the ship that you fly."
  _ = say(edit notebook, "add pod")
  expect say(edit notebook, "plan") == "Refused: write that as 'plan MOON'."
  expect say(edit notebook, "plan mars") == "Refused: there's no moon called 'mars'. Try 'moons'."
  _ = say(edit notebook, "mission pip")
  expect say(edit notebook, "plan pip")
    == "Refused: you can't do that during a mission. Type 'workshop' to end it."
}

test "asking for a plan changes nothing" {
  var notebook = notebook_after(["add heron barrel pod"])
  page = say(edit notebook, "show")
  expect say(edit notebook, "PLAN Pip").starts_with("Parking nothing: ")
  expect notebook.prompt() == "workshop> "
  expect say(edit notebook, "show") == page
}

test "help lists the command" {
  var notebook = notebook_after([])
  expect say(edit notebook, "help").contains("\nplan MOON ")
}

// ## What random ships seldom reach

test "ties go to parking nothing, then the lowest stage number, then above" {
  // 'park below 3' has as much to spare.
  plan = plan_for("{one_roc_booster} moth flask pod", "pip")
  expect plan[0] == "Parking nothing: home with 325 m/s to spare."
  expect plan[1].starts_with("To fly it: ")

  // So has 'park above 4'.
  ship = "roc roc tower tower tower separator heron heron tower separator wren flask capsule"
    + " separator moth flask flask pod separator wren"
  expect plan_for(ship, "pip")[1] == "With 'park below 3' at Pip: home with 1,574 m/s to spare."

  // So has 'park below 3'.
  expect plan_for("{one_roc_booster} finch flask pod separator wren", "pip")[1]
    == "With 'park above 3' at Pip: home with 121 m/s to spare."
}

test "getting home with nothing to spare beats falling short by a hair" {
  // 'park below 4' is 2 m/s short.
  plan = plan_for("{one_roc_booster} separator flask pod separator wren flask pod", "pip")
  expect plan[..2]
    == ["Parking nothing: 11 m/s short.", "With 'park below 3' at Pip: home with 0 m/s to spare."]
  expect plan.size == 3
}

test "a stage above the highest cabin has nothing to spare" {
  // These weigh the same, but only the first could fire.
  top = each("wren flask", "wren wren wren wren wren wren wren wren wren wren wren")
  expect plan_for("{one_roc_booster} moth drum pod separator {top}", "pip")[0]
    == "Parking nothing: home with 2,715 m/s to spare."
}

test "a lander that's dry just as it gets back docks before it's dropped" {
  expect plan_for("{one_roc_booster} finch flask finch pod separator wren flask pod", "pip")[1..]
    == [
      "With 'park above 3' at Pip: home with 815 m/s to spare.",
      "To fly it: mission pip, liftoff, drop, burn, transfer, drop, burn, park above 3, land, liftoff, dock, drop, transfer, land",
    ]
}
