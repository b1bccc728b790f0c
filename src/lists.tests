// Lines that join several of a mission's steps with commas.
import ./notebook { Notebook }
import ./promises
import ./route { Moon }
import ./ships { pip_ship, tug_ship }
import ./transcript { notebook_after, say }

const not_a_step = "commas can only join a mission's steps, as in 'drop, burn'."

// `position` is like "1 of 3".
fn expect_refused(notebook: Notebook, line: Str, explanation: Str, position: Str) {
  var trial = copy notebook
  expect say(edit trial, line)
    == "Refused: {explanation}\nThat was step {position}, so none of the steps was made."
  expect trial == notebook
}

test "a plan's commands can be pasted as one line" {
  var notebook = notebook_after(["add {pip_ship}"])
  commands = "mission pip, liftoff, drop, burn, transfer, drop, burn, land, liftoff"
  expect say(edit notebook, commands).lines() == [
    "mission pip: Mission to Pip. The round trip takes 14,200 m/s.",
    "liftoff: Stage 1 burned 112,000 kg for 3,823 m/s, and is dry.",
    "drop: Dropped stage 1. The ship is now 31,860 kg, with stage 2 lowest.",
    "burn: Stage 2 burned 23,416 kg for 5,577 m/s, and has 584 kg left.",
    "transfer: Stage 2 burned 584 kg for 301 m/s, and is dry.",
    "drop: Dropped stage 2. The ship is now 3,960 kg, with stage 3 lowest.",
    "burn: Stage 3 burned 2,503 kg for 3,099 m/s, and has 247 kg left.",
    "land: Stage 3 burned 197 kg for 450 m/s, and has 50 kg left.",
    "liftoff: Stage 3 burned 50 kg for 125 m/s, and is dry.",
    "The liftoff from Pip has 325 m/s to go. Type 'debrief'.",
  ]
  expect notebook.prompt() == "mission> "
  expect say(edit notebook, "debrief").ends_with("From there, the rest of the trip takes 825 m/s.")
}

test "a list can begin in the middle of a maneuver" {
  var notebook = notebook_after(["add {pip_ship}", "mission pip", "liftoff"])
  expect say(edit notebook, "DROP ,  Burn").lines() == [
    "drop: Dropped stage 1. The ship is now 31,860 kg, with stage 2 lowest.",
    "burn: Stage 2 burned 23,416 kg for 5,577 m/s, and has 584 kg left.",
    "The ship is in home orbit. Next is 'transfer', which takes 3,400 m/s.",
  ]
  expect say(edit notebook, "transfer").lines() == [
    "Stage 2 burned 584 kg for 301 m/s, and is dry.",
    "The transfer to Pip has 3,099 m/s to go. Type 'drop', then 'burn'.",
  ]
}

test "a lander is flown in three lists" {
  var notebook = notebook_after(["add {tug_ship}"])
  outbound = say(edit notebook, "mission luma, liftoff, drop, burn, drop, burn, transfer")
  expect outbound.lines().size == 8
  expect outbound.lines().last()
    == "The ship is in orbit around Luma. Next is 'land', which takes 1,900 m/s."
  expect say(edit notebook, "park  BELOW 4,land,liftoff,dock").lines() == [
    "park below 4: Parked the stages below stage 4. The ship is now 17,250 kg, with stage 4 lowest.",
    "land: Stage 4 burned 7,724 kg for 1,900 m/s, and has 4,276 kg left.",
    "liftoff: Stage 4 burned 4,183 kg for 1,850 m/s, and has 93 kg left.",
    "dock: Docked. The ship is now 11,117 kg, with stage 3 lowest.",
  ]
  expect say(edit notebook, "transfer, land").lines() == [
    "transfer: Stage 3 burned 1,121 kg for 850 m/s, and has 1,053 kg left.",
    "land: Stage 3 burned 125 kg for 100 m/s, and has 928 kg left.",
    "The crew is home. Type 'debrief'.",
  ]
  expect say(edit notebook, "debrief")
    .ends_with("It worked! The ship landed on Luma and came home.")
}

test "a step is repeated as it was typed, but for its capitals and spaces" {
  var notebook = notebook_after(["add {pip_ship}", "mission pip"])
  expect say(edit notebook, " Park\tbelow 02 ,\tdock ").lines() == [
    "park below 02: Parked the stages below stage 2. The ship is now 31,860 kg, with stage 2 lowest.",
    "dock: Docked. The ship is now 155,460 kg, with stage 1 lowest.",
  ]
}

test "a step that can't be made gets its usual refusal, and its number" {
  var notebook = notebook_after(["add heron silo pod"])
  in_workshop = "you're in the workshop. Type 'mission MOON' to fly."
  expect_refused(notebook, "liftoff, drop, burn", in_workshop, "1 of 3")

  _ = say(edit notebook, "mission pip")
  too_heavy = "stage 1's thrust of 600,000 N doesn't exceed the ship's weight of 615,087 N."
  expect_refused(notebook, "liftoff, transfer", too_heavy, "1 of 2")
  in_mission = "you can't do that during a mission. Type 'workshop' to end it."
  expect_refused(notebook, "mission pip, liftoff", in_mission, "1 of 2")
}

test "a list that's refused partway makes none of its steps" {
  var notebook = notebook_after(["add {pip_ship}"])
  unfinished = "the liftoff from home isn't finished. Try 'show'."
  expect_refused(notebook, "mission pip, liftoff, transfer, drop", unfinished, "3 of 4")

  _ = say(edit notebook, "mission pip")
  no_cabin = "the crew needs a cabin on the ship that you fly."
  expect_refused(notebook, "liftoff, drop, burn, drop, drop", no_cabin, "5 of 5")
  no_stage = "the ship has no stage 0 attached. Try 'show'."
  expect_refused(notebook, "park below 2, park above 0, land", no_stage, "2 of 3")
}

test "a refused list says that none of its steps was made" {
  var notebook =
    notebook_after(["add {tug_ship}", "mission pip, liftoff, drop, burn, drop, burn, transfer"])
  expect say(edit notebook, "park below 4, liftoff").lines() == [
    "Refused: 'liftoff' makes no sense while the ship is in orbit around Pip.",
    "That was step 2 of 2, so none of the steps was made.",
  ]
  expect say(edit notebook, "drop, brun, land").lines() == [
    "Refused: commas can only join a mission's steps, as in 'drop, burn'.",
    "That was step 2 of 3, so none of the steps was made.",
  ]
}

test "a piece that isn't a step is refused before any step is tried" {
  for (line, position) in [
    ("add heron, barrel, pod", "1 of 3"),
    ("mission mars, liftoff", "1 of 2"),
    ("quit, drop", "1 of 2"),
    (",", "1 of 2"),
    ("drop, brun, land", "2 of 3"),
    ("drop, mission pip", "2 of 2"),
    ("drop, burn,", "3 of 3"),
    ("mission pip, mission pip", "2 of 2"),
    ("drop, , debrief", "2 of 3"),
    ("drop, workshop", "2 of 2"),
    ("drop, drop burn", "2 of 2"),
    ("drop, park 2", "2 of 2"),
    ("drop, park above 99999999999999999999", "2 of 2"),
  ] {
    expect_refused(Notebook(), line, not_a_step, position)
    expect_refused(notebook_after(["add {pip_ship}", "mission pip"]), line, not_a_step, position)
  }
}

test "no moon's mission can be a later step of a list" {
  notebook = notebook_after(["add wren separator pod"])
  expect notebook.prompt() == "workshop> "
  moon = each(Moon.all).name
  expect_refused(notebook, "mission pip, mission {moon}", not_a_step, "2 of 2")
  expect_refused(notebook, "mission pip, drop, mission {moon}", not_a_step, "3 of 3")
}

test "any three steps do as a list what they do one to a line, from the workshop or the pad" {
  steps: List<Text> = ["liftoff", "transfer", "burn", "drop", "park below 2", "dock"]
  list = [steps[each(0..steps.size)], steps[each(0..steps.size)], steps[each(0..steps.size)]]
  start: Text = "mission {each(Moon.all).name}"
  var in_workshop = notebook_after(["add {pip_ship}"])
  var on_pad = notebook_after(["add {pip_ship}", start])
  expect promises.type_as_list(edit in_workshop, [start] + list)
    == promises.type_as_list(edit on_pad, list)
}

test "help ends with a row for lists" {
  var notebook = Notebook()
  expect say(edit notebook, "help").lines().last_items(2) == [
    "quit                    hang up",
    "STEP, STEP...           make several of a mission's steps in order",
  ]
}
