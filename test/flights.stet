// Whole flights, with the largest ships and the longest lists that the limits allow.
import net
import tasks
import ./caller { check_reply, converse }

pub fn check_all(port: net.Port) {
  fly_to_pip_and_back(port)
  paste_a_plan_with_the_most_stages(port)

  // Each of these has 200 callers at once.
  _ = tasks.map_index(200, _ => fly_the_largest_ship(port))
  _ = tasks.map_index(200, _ => type_the_longest_lists(port))
  _ = tasks.map_index(200, _ => park_in_every_place(port))
}

fn fly_to_pip_and_back(port: net.Port) {
  ship = "condor silo silo silo separator heron barrel barrel barrel separator wren drum pod"
  flight = "liftoff\ndrop\nburn\ntransfer\ndrop\nburn\nland\nliftoff\ntransfer\nland"
  check_reply(converse(port, "add {ship}\nmission pip\n{flight}\ndebrief"), "It worked!")
}

// A plan has a `drop` for each of these stages, and still has to fit in a line.
fn paste_a_plan_with_the_most_stages(port: net.Port) {
  ship = "condor silo silo{" separator".repeat(194)} heron barrel pod"
  plan = converse(port, "add {ship}\nplan pip")
  commands = plan.lines().filter_map(line => line.strip_prefix("To fly it: "))[0]
  reply = converse(port, "add {ship}\n{commands}")
  check_reply(reply, "200 parts in 195 stages")
  check_reply(reply, "drop: Dropped stage 194.")
  check_reply(reply, "burn: Stage 195 burned")
}

// It has all 200 parts, and 61 stages that have fuel.
fn largest_ship() -> Text {
  booster = "{"roc ".repeat(6)}{"tower ".repeat(11)}separator "
  "{booster}{"heron barrel separator ".repeat(60)}wren pod"
}

// It burns each stage that has fuel.
fn fly_the_largest_ship(port: net.Port) {
  flight = "burn\nburn\ndrop\n".repeat(61)
  in_workshop = "add {largest_ship()}\nadd pod\nshow\nplan gorm"
  reply = converse(port, "{in_workshop}\nmission gorm\ndebrief\n{flight}show\ndebrief")
  check_reply(reply, "200 parts in 62 stages")
  check_reply(reply, "Refused: a ship can have 200 parts at most.")
  check_reply(reply, "To fly it: mission gorm, liftoff")
  check_reply(reply, "Stage 61 burned")
  check_reply(reply, "The design fell short.")
}

// Both lists have all 4,096 characters, and the first is refused at its last step.
fn type_the_longest_lists(port: net.Port) {
  steps = "mission pip{",park below 2,dock".repeat(226)}"
  lists = ["{steps},land".pad_end(4_096), "{steps},liftoff".pad_end(4_096)]
  reply = converse(port, "add {largest_ship()}\n{lists.join("\n")}")
  check_reply(
    reply,
    "That was step 454 of 454, so none of the steps was made.\nworkshop> mission pip: Mission to Pip.",
  )
  check_reply(reply, "with stage 1 lowest.\nliftoff: Stage 1 burned")
}

// With a stage in each place, the advice to dock has the most ways to compare.
fn park_in_every_place(port: net.Port) {
  booster = "{"roc ".repeat(5)}{"tower ".repeat(9)}separator{" heron".repeat(4)} tower tower"
  lander = "moth moth{" barrel".repeat(4)}{" separator".repeat(166)} pod"
  ship = "{booster} separator {lander}{" separator".repeat(5)}"
  outbound = "park above 172, liftoff, drop, burn, drop, park above 171, transfer, park above 170"
  hops = "land, park above 169{", liftoff, land".repeat(4)}"
  reply = converse(port, "add {ship}\nmission pip, {outbound}, {hops}, park below 169\ndebrief")
  check_reply(reply, "200 parts in 173 stages")
  check_reply(reply, "Type 'dock' first.\nmission> ")
}
