import ./transcript { notebook_after, say }

test "parts are stacked from the ground up, and drawn from the top down" {
  var notebook = Notebook()
  expect say(edit notebook, "add heron barrel") == "2 parts in 1 stage, 14,800 kg."
  expect say(edit notebook, "Add POD") == "3 parts in 1 stage, 15,700 kg."
  expect say(edit notebook, "show") == """
    3      /o\\      pod        900 kg
    2    |:::::|    barrel  13,000 kg
    1     /^^^\\     heron    1,800 kg

    stage  mass to push       fuel     thrust  speed change
        1     15,700 kg  12,000 kg  600,000 N     6,070 m/s

    3 parts in 1 stage, 15,700 kg.
    To build it again: add heron barrel pod
    """
}

test "each stage carries those above it, and needs both an engine and a tank of its own" {
  var notebook = notebook_after(["add condor separator finch drum separator flask pod"])
  expect say(edit notebook, "show").contains("""
    stage  mass to push      fuel       thrust  speed change
        3      1,500 kg    540 kg          0 N     no engine
        2      4,850 kg  2,750 kg     90,000 N     2,678 m/s
        1      8,450 kg      0 kg  2,400,000 N       no fuel
    """)
}

test "parts are inserted and removed by slot" {
  var notebook = notebook_after(["add barrel", "insert 1 heron wren", "insert 4 pod", "remove 2"])
  expect notebook.design.recipe() == "add heron barrel pod"
  expect say(edit notebook, "clear").starts_with("The workshop is empty.")
  expect notebook == Notebook()
}

test "a bad edit is refused whole" {
  var notebook = notebook_after(["add heron pod"])
  for (line, explanation) in [
    ("add drum warpcore", "there's no part called 'warpcore'. Try 'catalog'."),
    ("add", "write that as 'add PART...'."),
    ("insert 1", "write that as 'insert SLOT PART...'."),
    ("insert 0 drum", "the ship has no slot 0. Try 'show'."),
    ("insert 4 drum", "the ship has no slot 4. Try 'show'."),
    ("remove 0", "the ship has no slot 0. Try 'show'."),
    ("remove 3", "the ship has no slot 3. Try 'show'."),
    ("remove pod", "write that as 'remove SLOT'."),
    ("remove -1", "write that as 'remove SLOT'."),
    ("remove 99999999999999999999", "write that as 'remove SLOT'."),
    ("add{" drum".repeat(199)}", "a ship can have 200 parts at most."),
  ] {
    expect say(edit notebook, line) == "Refused: {explanation}"
    expect notebook.design.recipe() == "add heron pod"
  }

  expect say(edit notebook, "add{" drum".repeat(198)}").starts_with("200 parts")
}

test "a ship's recipe builds the same ship" (design: Design) {
  recipe = design.recipe() else return
  expect notebook_after([recipe]).design == design
}
