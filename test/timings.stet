// The ships that are hardest to plan for, which each have to get a plan within two seconds.
import net
import ./caller { check_reply, converse }

// It has 12 stages and room for one more part, so its plan tries every edit.
pub fn slowest_ship() -> Text {
  booster = "{"roc ".repeat(9)}{"tower ".repeat(20)}separator heron heron heron tower tower tower"
  lander = " separator pod finch flask{" wren".repeat(12)}"
  "{booster}{lander.repeat(10)} wren wren wren"
}

// Both reach the moon's orbit with a cabin in each upper stage, so they can park in many ways.
pub fn plan_the_hardest_ships(port: net.Port) {
  reply = timed_plan(port, slowest_ship(), "luma")
  check_reply(reply, "199 parts in 12 stages")
  check_reply(reply, "With 'park above 11' at Luma: 1,576 m/s short.")
  check_reply(reply, "After 'insert ")

  giant = "{"roc ".repeat(13)}{"tower ".repeat(30)}separator heron heron heron{" tower".repeat(4)}"
  giant_reply = timed_plan(port, "{giant}{" separator pod".repeat(74)} pod", "pip")
  check_reply(giant_reply, "200 parts in 76 stages")
  check_reply(giant_reply, "With 'park above 3' at Pip: 368 m/s short.")
}

fn timed_plan(port: net.Port, ship: Str, moon: Str) -> Text {
  start = Clock.monotonic()
  reply = converse(port, "add {ship}\nplan {moon}")
  if Clock.monotonic() - start > 2s { panic("a plan took more than two seconds") }
  reply
}
