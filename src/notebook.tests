import ./ships { moth_ship }
import ./transcript { notebook_after, say }

test "parts are stacked from the ground up, and drawn from the top down" {
  var notebook = Notebook()
  expect say(edit notebook, "add heron barrel") == "2 parts in 1 stage, 14,800 kg."
  expect say(edit notebook, "Add POD") == "3 parts in 1 stage, 15,700 kg."
  expect say(edit notebook, "show") == """
    3      /o\\      pod        900 kg
    2    |:::::|    barrel  13,000 kg
    1     /^^^\\     heron    1,800 kg

    stage  mass to push       fuel     thrust  speed change
        1     15,700 kg  12,000 kg  600,000 N     6,070 m/s

    3 parts in 1 stage, 15,700 kg.
    To build it again: add heron barrel pod
    """
}

test "each stage carries those above it, and needs both an engine and a tank of its own" {
  var notebook = notebook_after(["add condor separator finch drum separator flask pod"])
  expect say(edit notebook, "show").contains("""
    stage  mass to push      fuel       thrust  speed change
        3      1,500 kg    540 kg          0 N     no engine
        2      4,850 kg  2,750 kg     90,000 N     2,678 m/s
        1      8,450 kg      0 kg  2,400,000 N       no fuel
    """)
}

test "parts are inserted and removed by slot" {
  var notebook = notebook_after(["add barrel", "insert 1 heron wren", "insert 4 pod", "remove 2"])
  expect notebook.design.recipe() == "add heron barrel pod"
  expect say(edit notebook, "clear").starts_with("The workshop is empty.")
  expect notebook == Notebook()
}

test "a bad edit is refused whole" {
  var notebook = notebook_after(["add heron pod"])
  for (line, explanation) in [
    ("add drum warpcore", "there's no part called 'warpcore'. Try 'catalog'."),
    ("add", "write that as 'add PART...'."),
    ("insert 1", "write that as 'insert SLOT PART...'."),
    ("insert 0 drum", "the ship has no slot 0. Try 'show'."),
    ("insert 4 drum", "the ship has no slot 4. Try 'show'."),
    ("remove 0", "the ship has no slot 0. Try 'show'."),
    ("remove 3", "the ship has no slot 3. Try 'show'."),
    ("remove pod", "write that as 'remove SLOT'."),
    ("remove -1", "write that as 'remove SLOT'."),
    ("remove 99999999999999999999", "write that as 'remove SLOT'."),
    ("add{" drum".repeat(199)}", "a ship can have 200 parts at most."),
  ] {
    expect say(edit notebook, line) == "Refused: {explanation}"
    expect notebook.design.recipe() == "add heron pod"
  }

  expect say(edit notebook, "add{" drum".repeat(198)}").starts_with("200 parts")
}

test "a ship's recipe builds the same ship" (design: Design) {
  recipe = design.recipe() else return
  expect notebook_after([recipe]).design == design
}

test "a change's line is read back as that change" {
  change = each(
    Change.add([:heron, :pod]),
    Change.insert(2, [:drum, :wren]),
    Change.remove(3),
    Change.clear,
  )
  expect protocol.parse(change.line()) == :change(change)
}

test "the design can't change during a mission, and can again after it" {
  var notebook = notebook_after(["add heron barrel pod"])
  expect say(edit notebook, "mission luma")
    .starts_with("Mission to Luma. The round trip takes 18,050 m/s.")
  expect notebook.prompt() == "mission> "

  before = copy notebook
  for line in ["add drum", "insert 1 drum", "remove 1", "clear", "mission pip"] {
    expect say(edit notebook, line)
      == "Refused: you can't do that during a mission. Type 'workshop' to end it."
    expect notebook == before
  }

  expect say(edit notebook, "workshop").starts_with("Back in the workshop")
  expect notebook.prompt() == "workshop> "
  expect say(edit notebook, "add drum") == "4 parts in 1 stage, 18,700 kg."
}

test "a mission needs a moon and a cabin" {
  var notebook = notebook_after(["add heron barrel"])
  for (line, explanation) in [
    ("mission", "write that as 'mission MOON'."),
    ("mission mars", "there's no moon called 'mars'. Try 'moons'."),
    ("mission pip", "the crew needs a cabin on the ship that you fly."),
    ("workshop", "you're in the workshop. Type 'mission MOON' to fly."),
  ] {
    expect say(edit notebook, line) == "Refused: {explanation}"
  }
}

test "the catalog has a row for each part, with what that kind of part can do" {
  var notebook = Notebook()
  page = say(edit notebook, "catalog")
  lines = page.lines()
  expect lines.size == 16
  expect [lines[0], lines[1], lines[5], lines[11], lines[15]] == [
    "part       kind             mass  fuel, or thrust and exhaust",
    "pod        cabin          900 kg                               one seat, knees up",
    "drum       tank         3,000 kg  2,750 kg of it fuel          fits in a van",
    "moth       engine       1,500 kg  25,000 N, 8,000 m/s          sips fuel, lifts little",
    "separator  separator      100 kg                               ends a stage",
  ]
}

test "the moons are listed with what each leg costs" {
  var notebook = Notebook()
  expect say(edit notebook, "moons").lines() == [
    "                           Pip        Luma        Gorm",
    "gravity             0.40 m/s^2  1.62 m/s^2  3.70 m/s^2",
    "liftoff from home    9,400 m/s   9,400 m/s   9,400 m/s",
    "transfer there       3,400 m/s   3,950 m/s   4,800 m/s",
    "landing there          450 m/s   1,900 m/s   3,700 m/s",
    "liftoff from there     450 m/s   1,850 m/s   3,600 m/s",
    "transfer home          400 m/s     850 m/s   1,500 m/s",
    "landing at home        100 m/s     100 m/s     100 m/s",
    "round trip          14,200 m/s  18,050 m/s  23,100 m/s",
    "",
    "Gravity at home is 9.81 m/s^2.",
  ]
}

test "a burn says what it took, what it gave and what's left to do" {
  var notebook = notebook_after(["add heron silo silo pod"])
  expect say(edit notebook, "liftoff")
    == "Refused: you're in the workshop. Type 'mission MOON' to fly."
  _ = say(edit notebook, "mission pip")
  expect say(edit notebook, "liftoff")
    == "Refused: stage 1's thrust of 600,000 N doesn't exceed the ship's weight of 1,203,687 N."

  notebook = notebook_after(["add heron heron silo pod", "mission pip"])
  expect say(edit notebook, "liftoff").lines() == [
    "Stage 1 burned 56,000 kg for 8,511 m/s, and is dry.",
    "The liftoff from home has 889 m/s to go. Type 'debrief'.",
  ]
  expect say(edit notebook, "land") == "Refused: the liftoff from home isn't finished. Try 'show'."
  expect say(edit notebook, "burn")
    == "Refused: stage 1 has no fuel, and can't draw any across a separator."
}

test "mixed engines give no more than the rocket equation does" {
  // Their exhaust speed is 4,161.64 m/s, which gives 9,273.37 m/s. Rounded, it gave 9,274.
  var notebook = notebook_after(["add wren heron silo pod"])
  expect say(edit notebook, "show").contains("616,000 N     9,273 m/s")
  _ = say(edit notebook, "mission pip")
  expect say(edit notebook, "liftoff").starts_with("Stage 1 burned 56,000 kg for 9,273 m/s")
}

test "a dropped stage takes its fuel with it" {
  var notebook = notebook_after(["add wren flask separator finch drum pod", "mission pip"])
  expect say(edit notebook, "drop")
    == "Dropped stage 1, with 540 kg of fuel still in it. The ship is now 4,150 kg, with stage 2 lowest."
  expect say(edit notebook, "show").lines() == [
    "stage      mass  fuel left  where",
    "    2  4,150 kg   2,750 kg  attached",
    "    1    760 kg     540 kg  dropped",
    "",
    "4,150 attached + 0 parked + 760 dropped + 0 burned = 4,910 kg",
    "The ship is on the ground at home. Next is 'liftoff', which takes 9,400 m/s.",
  ]
}

test "park and dock say what's left to fly" {
  var notebook = notebook_after(["add wren flask separator finch drum pod", "mission pip"])
  expect say(edit notebook, "park 2") == "Refused: write that as 'park above|below STAGE'."
  expect say(edit notebook, "park below 2")
    == "Parked the stages below stage 2. The ship is now 4,150 kg, with stage 2 lowest."
  expect say(edit notebook, "show").contains("540 kg  parked on the ground at home")
  expect say(edit notebook, "dock") == "Docked. The ship is now 4,910 kg, with stage 1 lowest."
}

test "a refusal says what there is nothing of, to dock with, to park or to fire" {
  var notebook = notebook_after(["add wren separator pod", "mission pip"])
  for (line, reply) in [
    ("dock", "Refused: nothing is parked on the ground at home."),
    ("park below 1", "Refused: nothing is attached below stage 1."),
    ("park above 2", "Refused: nothing is attached above stage 2."),
    ("drop", "Dropped stage 1. The ship is now 900 kg, with stage 2 lowest."),
    ("liftoff", "Refused: stage 2 has no engine."),
  ] {
    expect say(edit notebook, line) == reply
  }
}

test "one mission ends, and the next has full tanks" {
  var notebook = notebook_after(["add {moth_ship}", "mission pip, liftoff, drop, burn, land"])
  for line in ["burn", "dock", "park above 2"] {
    expect say(edit notebook, line) == "Refused: the crew is home, so this mission is over."
  }

  expect say(edit notebook, "workshop").lines() == [
    "Back in the workshop, with the ship as you designed it.",
    "6 parts in 2 stages, 79,000 kg.",
  ]

  _ = say(edit notebook, "mission luma")
  expect say(edit notebook, "show").lines() == [
    "stage       mass  fuel left  where",
    "    2  15,400 kg  12,000 kg  attached",
    "    1  63,600 kg  56,000 kg  attached",
    "",
    "79,000 attached + 0 parked + 0 dropped + 0 burned = 79,000 kg",
    "The ship is on the ground at home. Next is 'liftoff', which takes 9,400 m/s.",
  ]
}

test "a designer who quits is given the line that builds her ship" {
  var notebook = notebook_after(["add wren separator pod", "mission pip", "drop"])
  expect say(edit notebook, "quit") == "To build your ship again: add wren separator pod\nGoodbye."
}

test "an unfinished maneuver says what to type next" {
  var notebook = notebook_after(["add heron barrel separator finch drum pod", "mission pip"])
  expect say(edit notebook, "liftoff").ends_with("to go. Type 'drop', then 'burn'.")
  _ = say(edit notebook, "drop")
  expect say(edit notebook, "show").ends_with("to go. Type 'burn'.")
  expect say(edit notebook, "burn").ends_with("to go. Type 'debrief'.")
}

test "the advice only says to burn where that would be accepted" {
  for (ship, advice) in [
    ("heron barrel separator drum separator finch drum pod", "Type 'drop' 2 times, then 'burn'."),
    ("condor barrel separator wren silo pod", "Type 'debrief'."),  // The next stage is too weak.
    ("heron barrel separator pod separator finch drum", "Type 'debrief'."),  // It's over the crew.
  ] {
    var notebook = notebook_after(["add {ship}", "mission pip"])
    expect say(edit notebook, "liftoff").cut_text("to go. ").1 == advice
    expect not say(edit notebook, "land").contains("Type 'burn'")
  }
}
