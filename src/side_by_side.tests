// Types into a notebook and into the model, and expects them to agree.
import ./catalog { Part }
import ./model { Model }
import ./notebook { Notebook }
import ./promises
import ./route { Moon }
import ./transcript { notebook_after, say }
import ./verdicts { verdict_in }

// Types a line into both, and compares what they say. Returns whether it was accepted.
pub fn type_into_both(edit notebook: Notebook, edit model: Model, line: Str) -> Bool {
  promises.expect_promises_kept(notebook, line)
  var next = copy model
  before = copy notebook
  reply = say(edit notebook, line)
  expected = next.run(line) else {
    expect reply.starts_with("Refused") and notebook == before
    return false
  }

  expect reply.contains(expected)
  model = next
  if reply.starts_with("Stage") { expect reply.lines().last() == model.situation() }
  expect_same_state(edit notebook, model)
  true
}

pub fn expect_same_state(edit notebook: Notebook, model: Model) {
  expect say(edit notebook, "show").ends_with("{model.mass_budget()}\n{model.situation()}")
  debriefing = say(edit notebook, "debrief")
  expect in_one_line(debriefing).contains("where {model.stage_table()} {model.mass_budget()}")
  advice = if model.is_docking_better() { "\nType 'dock' first." } else { "" }
  expect verdict_in(debriefing) == "{model.verdict()}{advice}"
  promises.expect_figure_is_what_is_left(notebook, model.rest_of_trip())
}

fn in_one_line(reply: Str) -> Text { reply.words().list().join(" ") }

pub fn on_the_pad(parts: [Part], moon: Moon) -> (Notebook, Model) {
  var notebook = notebook_after(["add {parts.map(part => part.name).join(" ")}"])
  model = Model(parts, moon)
  expect in_one_line(say(edit notebook, "show")).contains("speed change {model.workshop_table()}")
  expect say(edit notebook, "mission {moon.name}").starts_with("Mission to")
  expect_same_state(edit notebook, model)
  (notebook, model)
}
