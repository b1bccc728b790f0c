// Plans for random and generated ships, compared with the model's.
import random
import ./catalog { Part }
import ./draws { random_expedition }
import ./model/plan { expected_plan }
import ./promises
import ./route { Moon }
import ./transcript { notebook_after, say }

// Returns the plan.
fn expect_same_plan(parts: [Part], moon: Moon) -> Text {
  var notebook = notebook_after(["add {parts.map(part => part.name).join(" ")}"])
  plan = say(edit notebook, "plan {moon.name}")
  expect plan == expected_plan(parts, moon)
  promises.expect_plan_is_kept(notebook, moon)
  plan
}

test "plans for random expeditions agree with the model, and come true" {
  set_time_limit(120s)
  var rng = random.new(1), plans = ""
  for _ in 0..200 {
    plans += expect_same_plan(random_expedition(edit rng), Moon.all[rng.below(Moon.all.size)])
  }

  // Every kind of line came up, or the test would say little.
  for words in [
    "Parking nothing: home",
    "With 'park above",
    "With 'park below",
    "too weak for the landing",
    "The engines have no fuel",
    "has fuel but no engine",
    "is above the cabin",
    "Other ways",
    "drop, drop",
    "After 'insert",
    "After 'remove",
  ] {
    expect plans.contains(words)
  }
}

type FewParts = List<Part> where it.size <= 16

test "any ship's plan agrees with the model, and comes true" (
  below: FewParts,
  above: FewParts,
  moon: Moon,
) {
  set_time_limit(120s)
  _ = expect_same_plan(below + [:pod] + above, moon)
}
