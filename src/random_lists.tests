// Random lists of steps, typed beside the model.
import random
import ./draws { random_list, random_ship }
import ./promises
import ./route { Moon }
import ./side_by_side { expect_same_state, on_the_pad }

test "random lists agree with the model, and with their steps typed one to a line" {
  set_time_limit(120s)
  var rng = random.new(1), accepted = List<Text>(), refused_partway = 0
  for _ in 0..100 {
    (parts, moon) = (random_ship(edit rng), Moon.all[rng.below(Moon.all.size)])
    var (notebook, model) = on_the_pad(parts, moon)
    for _ in 0..8 {
      (steps, end) = random_list(edit rng, model)
      expect promises.type_as_list(edit notebook, steps) == (end is not none)
      if end is some(next) {
        model = next
        accepted += steps
      } else {
        var trial = copy model
        if trial.accepts(steps[0]) { refused_partway += 1 }
      }

      expect_same_state(edit notebook, model)
    }
  }

  // Every kind of step came up, and many were taken back, or the test would say little.
  for kind in ["liftoff", "transfer", "land", "burn", "drop", "dock", "park above", "park below"] {
    expect accepted.any(step => step.starts_with(kind))
  }

  expect refused_partway > 100
}
