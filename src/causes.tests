// The cause that a debriefing or a plan gives for a shortfall.
import ./notebook { Notebook }
import ./transcript { notebook_after, say }
import ./verdicts { verdict_of }

// For a ship that doesn't reach home orbit. Its plan has to give the cause, and so does the
// debriefing on the pad.
fn expect_cause(ship: Str, cause: Str) {
  var notebook = notebook_after(["add {ship}"])
  plan = say(edit notebook, "plan pip")
  expect plan.lines()[1] == cause and not plan.contains("Other ways")
  _ = say(edit notebook, "mission pip")
  expect_verdict_gives(edit notebook, cause)
}

// The cause comes between the heading and the rest of the trip, and no advice follows.
fn expect_verdict_gives(edit notebook: Notebook, cause: Str) {
  verdict = verdict_of(edit notebook)
  expect verdict.lines().size == 3 and verdict.lines()[1] == cause
}

test "a ship with no engine is told so" {
  expect_cause(each("silo pod", "barrel separator pod"), "The ship has no engine.")
}

test "a ship that's stacked upside down is told so" {
  expect_cause(
    "pod separator heron barrel",
    "Stage 2 is above the cabin, so it can't fire for the last 9,400 m/s of the liftoff from home.",
  )
}

test "a stage with fuel but no engine is named" {
  expect_cause(
    "condor silo silo separator barrel pod",
    "Stage 2 has fuel but no engine for the last 4,346 m/s of the liftoff from home.",
  )
}

test "the engines have no fuel if no attached stage has any where the flight stops" {
  (ship, to_go) = each(("barrel separator heron pod", "9,400"), ("heron barrel pod", "3,330"))
  expect_cause(ship, "The engines have no fuel for the last {to_go} m/s of the liftoff from home.")
}

test "of several stages that have fuel, the lowest is named" {
  ending = "for the last 9,400 m/s of the liftoff from home."
  expect_cause("pod separator drum separator wren drum", "Stage 2 has fuel but no engine {ending}")
  expect_cause(
    "wren pod separator wren drum separator drum",
    "Stage 2 is above the cabin, so it can't fire {ending}",
  )
}

test "an engine that's dropped or parked is still the design's, but its fuel isn't the ship's" {
  var notebook = notebook_after(["add wren drum separator pod", "mission pip"])
  _ = say(edit notebook, each("drop", "park below 2"))
  cause = "The engines have no fuel for the last 9,400 m/s of the liftoff from home."
  expect_verdict_gives(edit notebook, cause)
}
