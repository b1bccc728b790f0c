// When the replies say to dock.
import ./ships { one_roc_booster, top_heavy_ship, tug_ship }
import ./transcript { notebook_after, say }
import ./verdicts { can_finish, dock_first, verdict_of, will_fall_short }

const to_orbit = "liftoff, drop, burn, drop, burn, transfer"

test "a lander that needs its mother ship is told to dock, on getting back to it" {
  var notebook = notebook_after(["add {tug_ship}", "mission luma, {to_orbit}, park below 4"])
  for line in ["show", "debrief", "land"] {
    expect not say(edit notebook, line).contains(dock_first)
  }

  situation =
    "The ship is in orbit around Luma. Next is 'transfer', which takes 850 m/s. {dock_first}"
  expect say(edit notebook, "liftoff")
    == "Stage 4 burned 4,183 kg for 1,850 m/s, and has 93 kg left.\n{situation}"
  expect say(edit notebook, "show").lines().last() == situation
  expect verdict_of(edit notebook).lines() == [can_finish, dock_first]

  for line in ["dock", "show", "debrief"] {
    expect not say(edit notebook, line).contains(dock_first)
  }

  _ = say(edit notebook, "transfer, land")
  expect say(edit notebook, "debrief")
    .ends_with("It worked! The ship landed on Luma and came home.")
}

test "a lander that gets home either way isn't told to dock" {
  var notebook = notebook_after(["add {tug_ship}"])
  expect say(edit notebook, "mission pip, {to_orbit}, park below 4, land, liftoff").lines().last()
    == "The ship is in orbit around Pip. Next is 'transfer', which takes 400 m/s."
}

test "a ship is told to dock if that helps, even if it isn't enough" {
  var notebook = notebook_after([
    "add {one_roc_booster} finch barrel flask separator drum flask wren separator pod",
    "mission luma, liftoff, drop, burn, transfer, drop, burn, park below 4, land, liftoff",
  ])
  expect verdict_of(edit notebook).lines() == [
    will_fall_short,
    "The engines have no fuel for the last 28 m/s of the landing at home.",
    "From there, the rest of the trip takes 28 m/s.",
    dock_first,
  ]
}

test "a ship that would do worse by docking isn't told to" {
  var notebook = notebook_after(["add {top_heavy_ship}"])
  flight = "mission luma, liftoff, drop, burn, transfer, park above 3, land, drop, burn, liftoff"
  expect say(edit notebook, flight).lines().last()
    == "The ship is in orbit around Luma. Next is 'transfer', which takes 850 m/s."
}

// ## What random missions seldom reach

const engineless_crew = "{one_roc_booster} heron barrel separator pod"

test "a crew that has parked all of its engines is told to dock, before each leg of the trip" {
  var notebook = notebook_after(["add {engineless_crew}", "mission pip"])
  for leg in [
    "liftoff, drop, burn",
    "transfer, drop, burn",
    "land",
    "liftoff",
    "transfer",
    "land",
  ] {
    _ = say(edit notebook, "park below 4")
    expect say(edit notebook, "show").ends_with(" m/s. {dock_first}")
    expect say(edit notebook, "debrief").lines().last() == dock_first
    expect not say(edit notebook, "dock, {leg}").starts_with("Refused")
  }

  expect say(edit notebook, "debrief").ends_with("It worked! The ship landed on Pip and came home.")
}

test "a ship that has turned back is told to dock too" {
  var notebook = notebook_after([
    "add {engineless_crew}",
    "mission pip, liftoff, drop, burn, transfer, drop, burn, transfer, park below 4",
  ])
  expect verdict_of(edit notebook).lines()
    == ["The ship can get home, but it turned back without landing on Pip.", dock_first]
}
