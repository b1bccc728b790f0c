import ./transcript { notebook_after, say }

const pip_ship = "add condor silo silo separator heron barrel barrel separator wren drum pod"

test "the debriefing shows each burn, and what each stage supplied" {
  var notebook =
    notebook_after([pip_ship, "mission pip", "burn", "drop", "burn", "burn", "drop", "burn"])
  expect say(edit notebook, "debrief").starts_with("""
    Debriefing of the mission to Pip

    maneuver           stage  fuel burned  speed change
    liftoff from home      1   112,000 kg     3,823 m/s
    liftoff from home      2    23,416 kg     5,577 m/s
    transfer to Pip        2       584 kg       301 m/s
    transfer to Pip        3     2,503 kg     3,099 m/s

    stage    supplied  fuel left  where
        3   3,099 m/s     247 kg  attached
        2   5,878 m/s       0 kg  dropped
        1   3,823 m/s       0 kg  dropped
      all  12,800 m/s

    1,457 attached + 0 parked + 15,500 dropped + 138,503 burned = 155,460 kg
    """)
}

test "the debriefing shows fuel that no engine could reach" {
  var notebook = notebook_after(["add heron separator barrel pod"])
  expect say(edit notebook, "debrief")
    == "Refused: you're in the workshop. Type 'mission MOON' to fly."
  _ = say(edit notebook, "mission luma")
  expect say(edit notebook, "debrief").contains("""
    No engine has fired.

    stage   supplied  fuel left  where
        2  no engine  12,000 kg  attached
        1      0 m/s       0 kg  attached
    """)
}
