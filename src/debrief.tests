import ./ships { five_roc_booster, moth_ship, pip_ship }
import ./transcript { notebook_after, say }
import ./verdicts { can_finish, dock_first, fell_short, verdict_after, verdict_of, will_fall_short }

test "the debriefing shows each burn, and what each stage supplied" {
  var notebook =
    notebook_after(["add {pip_ship}", "mission pip, burn, drop, burn, burn, drop, burn"])
  expect say(edit notebook, "debrief").starts_with("""
    Debriefing of the mission to Pip

    maneuver           stage  fuel burned  speed change
    liftoff from home      1   112,000 kg     3,823 m/s
    liftoff from home      2    23,416 kg     5,577 m/s
    transfer to Pip        2       584 kg       301 m/s
    transfer to Pip        3     2,503 kg     3,099 m/s

    stage    supplied  fuel left  where
        3   3,099 m/s     247 kg  attached
        2   5,878 m/s       0 kg  dropped
        1   3,823 m/s       0 kg  dropped
      all  12,800 m/s

    1,457 attached + 0 parked + 15,500 dropped + 138,503 burned = 155,460 kg
    """)
}

test "the debriefing shows fuel that no engine could reach" {
  var notebook = notebook_after(["add heron separator barrel pod"])
  expect say(edit notebook, "debrief")
    == "Refused: you're in the workshop. Type 'mission MOON' to fly."
  _ = say(edit notebook, "mission luma")
  expect say(edit notebook, "debrief").contains("""
    No engine has fired.

    stage   supplied  fuel left  where
        2  no engine  12,000 kg  attached
        1      0 m/s       0 kg  attached
    """)
}

// ## The verdict

test "the debriefing says where the fuel will run out, and then that it did" {
  where_it_ends: List<Text> = [
    "The engines have no fuel for the last 325 m/s of the liftoff from Pip.",
    "From there, the rest of the trip takes 825 m/s.",
  ]
  ahead = verdict_after(["add {pip_ship}", "mission pip"])
  expect ahead[0] == will_fall_short
  expect ahead[1..] == where_it_ends

  flight = "mission pip, liftoff, drop, burn, transfer, drop, burn, land, liftoff"
  flown = verdict_after(["add {pip_ship}", flight])
  expect flown[0] == fell_short
  expect flown[1..] == where_it_ends
}

test "the debriefing says when a stage is too weak" {
  expect verdict_after(["add wren drum pod", "mission luma"]) == [
    fell_short,
    "Stage 1 is too weak for the liftoff from home: 16,000 N against a weight of 38,847 N.",
    "From there, the rest of the trip takes 18,050 m/s.",
  ]
}

// Its third stage takes a lander to Luma, and has the fuel to bring the crew home.
const luma_ship = "roc roc tower tower tower separator heron heron heron silo silo silo separator"
  + " heron barrel barrel barrel capsule separator wren drum flask flask pod"

fn verdict_from_luma_orbit(steps: Str) -> List<Text> {
  to_orbit = "mission luma, liftoff, drop, burn, drop, burn, transfer"
  verdict_after(["add {luma_ship}", to_orbit, steps])
}

test "the forecast counts on a mother ship that's waiting in orbit" {
  expect verdict_from_luma_orbit("park below 4, land") == [can_finish]
}

test "a ship that gets home is told how far it went" {
  expect verdict_from_luma_orbit("park below 4, land, liftoff, dock, transfer, land")
    == ["It worked! The ship landed on Luma and came home."]
  expect verdict_from_luma_orbit("transfer, drop, burn, land")
    == ["The ship circled Luma and came home, but didn't land there."]
  expect verdict_after(["add {pip_ship}", "mission pip, liftoff, drop, burn, land"])
    == ["The ship came home without reaching Pip."]
}

test "the forecast doesn't count on a mother ship that was dropped" {
  expect verdict_from_luma_orbit("drop, land")[1]
    == "The engines have no fuel for the last 400 m/s of the transfer home."
}

test "the forecast leaves dead weight parked" {
  var notebook = notebook_after([
    "add {luma_ship} separator capsule",
    "mission pip, burn, drop, burn, drop, burn, burn",
    "drop, park above 4, land, liftoff, land, liftoff, land, liftoff",
  ])
  expect verdict_of(edit notebook).starts_with(can_finish)
  _ = say(edit notebook, "dock")
  expect verdict_of(edit notebook).starts_with(will_fall_short)
}

// Leaves one stage in home orbit and another around Pip, and lands with a third.
fn verdict_on_pip(lander: Str, at_moon: Str, at_home: Str) -> List<Text> {
  verdict_after([
    "add {five_roc_booster} heron silo separator {lander} separator {at_moon} separator {at_home}",
    "mission pip, liftoff, drop, burn, drop, park above 5, transfer, drop, park above 4, land",
  ])
}

test "the forecast finds the only choice of dockings that gets home" {
  (lander, at_moon, at_home) = each(
    ("wren flask flask pod", "habitat habitat", "habitat habitat"),  // Neither.
    ("wren flask pod", "wren flask pod", "habitat habitat"),  // Only around Pip.
    ("wren flask flask flask pod pod pod", "habitat habitat", "wren flask pod"),  // Only at home.
    ("wren flask pod", "wren flask capsule", "wren flask pod"),  // Both.
  )
  expect verdict_on_pip(lander, at_moon, at_home) == [can_finish]
}

test "the forecast counts on stages that are parked on the way out" {
  expect verdict_after(["add {luma_ship}", "mission luma, park below 4"])
    == [can_finish, dock_first]
  expect verdict_from_luma_orbit("park above 3") == [can_finish, dock_first]
  expect verdict_from_luma_orbit("park above 3, land")[0] == fell_short
}

test "a design isn't said to have fallen short while its lander can still make the trip" {
  // The lander is under its mother ship, and neither can land with the other's weight.
  ship = "{five_roc_booster} heron silo separator wren drum flask flask pod separator"
    + " wren drum drum habitat"
  to_luma = "mission luma, liftoff, drop, burn, drop, transfer, drop"
  and_back = "park above 4, land, liftoff, dock, transfer, drop, burn, land"
  expect verdict_after(["add {ship}", to_luma, and_back])
    == ["It worked! The ship landed on Luma and came home."]
  expect verdict_after(["add {ship}", to_luma])[0] == will_fall_short
}

// ## Stages that are too weak to land

test "a tug that's too weak to land is only blamed if nothing above it gets farther" {
  tug = "roc roc roc tower tower tower tower tower separator heron heron heron heron silo silo silo"
    + " separator moth barrel barrel separator"

  // The lander's two stages give 3,094 and 3,674 of the 7,300 m/s that Gorm takes down and up.
  expect verdict_after([
    "add {tug} finch drum drum drum separator wren drum pod",
    "mission gorm",
  ])[1] == "The engines have no fuel for the last 532 m/s of the liftoff from Gorm."
  expect verdict_after(["add {tug} capsule", "mission gorm"])[1]
    .starts_with("Stage 3 is too weak for the landing on Gorm")

  // If the lander is too weak as well, it's still the tug that's named.
  expect verdict_after(["add {tug} wren drum capsule", "mission gorm"])[1]
    .starts_with("Stage 3 is too weak for the landing on Gorm")
}

// Its third stage gets to Gorm, and is too weak to land there.
const gorm_tug = "roc roc tower tower separator heron heron silo separator moth barrel separator"

test "a tug isn't blamed for a landing that its lander gets farther with" {
  small_tug = "roc tower separator heron barrel separator moth barrel separator"
  expect verdict_after(["add {small_tug} finch drum pod", "mission gorm"]) == [
    will_fall_short,
    "The engines have no fuel for the last 223 m/s of the landing on Gorm.",
    "From there, the rest of the trip takes 5,423 m/s.",
  ]

  // Stage 4 gives 223 m/s.
  ship = "{gorm_tug} finch flask separator wren drum capsule"
  expect verdict_after(["add {ship}", "mission gorm"]) == [
    will_fall_short,
    "Stage 5 is too weak for the landing on Gorm: 16,000 N against a weight of 26,122 N.",
    "From there, the rest of the trip takes 8,677 m/s.",
  ]
}

test "a burn that gives less than 1 m/s doesn't get the ship any farther" {
  // The lander comes back from Luma with 1 kg of fuel, and the tug takes it there a second time.
  var notebook = notebook_after([
    "add {five_roc_booster} moth silo separator finch drum drum drum pod pod pod",
    "mission luma, liftoff, drop, burn, drop, transfer",
    "park below 4, land, liftoff, dock, transfer, transfer",
  ])
  expect verdict_of(edit notebook).contains("Stage 3 is too weak for the landing on Luma")
  _ = say(edit notebook, "drop")
  expect say(edit notebook, "land").starts_with("Stage 4 burned 1 kg for 0 m/s")
}

test "of several stages that are too weak to get any farther, the lowest is named" {
  expect verdict_after(["add {gorm_tug} wren drum capsule", "mission gorm"]) == [
    will_fall_short,
    "Stage 3 is too weak for the landing on Gorm: 25,000 N against a weight of 41,092 N.",
    "From there, the rest of the trip takes 8,900 m/s.",
  ]
}

// ## Turning back

fn verdict_of_moth_ship(moon: Str, from_moon_orbit: Str) -> List<Text> {
  to_orbit = "mission {moon}, liftoff, drop, burn, transfer"
  verdict_after(["add {moth_ship}", to_orbit, from_moon_orbit])
}

test "a ship that turns back without landing is told so" {
  expect verdict_of_moth_ship("luma", "transfer")
    == ["The ship can get home, but it turned back without landing on Luma."]
  expect verdict_of_moth_ship("luma", "transfer, land")
    == ["The ship circled Luma and came home, but didn't land there."]
}

test "a ship that has landed hasn't turned back" {
  expect verdict_of_moth_ship("pip", "land, liftoff, transfer") == [can_finish]
}

fn verdict_from_home_orbit(top: Str, steps: Str) -> List<Text> {
  verdict_after(["add {five_roc_booster} {top}", "mission pip, liftoff, drop, burn, drop", steps])
}

test "a ship that begins to land at home has turned back, and is told so if it can get there" {
  expect verdict_from_home_orbit("wren flask separator wren flask habitat habitat", "land")
    == ["The ship can get home, but it turned back without landing on Pip."]
  expect verdict_from_home_orbit("wren flask habitat habitat", "land") == [
    fell_short,
    "The engines have no fuel for the last 32 m/s of the landing at home.",
    "From there, the rest of the trip takes 32 m/s.",
  ]
}

test "a ship that sets out for the moon again is forecast to land there" {
  there_and_back = "transfer, transfer"
  expect verdict_from_home_orbit("moth barrel pod", there_and_back)
    == ["The ship can get home, but it turned back without landing on Pip."]
  expect verdict_from_home_orbit("moth barrel pod", "{there_and_back}, transfer") == [can_finish]
  expect verdict_of_moth_ship("luma", there_and_back)[1]
    == "The engines have no fuel for the last 2,367 m/s of the transfer to Luma."
}
