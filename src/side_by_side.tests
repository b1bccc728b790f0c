// Types into a notebook and into the model, and expects them to agree.
import ./catalog { Part }
import ./model/forecast { is_docking_better, rest_of_trip }
import ./model/mission { Model }
import ./model/replies { mass_budget, situation, stage_table, verdict, workshop_table }
import ./notebook { Notebook }
import ./promises
import ./route { Moon }
import ./transcript { notebook_after, say }
import ./verdicts { verdict_in }

// Types a line into both, and compares what they say. Returns whether it was accepted.
pub fn type_into_both(edit notebook: Notebook, edit model: Model, line: Str) -> Bool {
  promises.expect_promises_kept(notebook, line)
  var next = copy model
  before = copy notebook
  reply = say(edit notebook, line)
  expected = next.run(line) else {
    expect reply.starts_with("Refused") and notebook == before
    return false
  }

  expect reply.contains(expected)
  model = next
  if reply.starts_with("Stage") { expect reply.lines().last() == situation(model) }
  expect_same_state(edit notebook, model)
  true
}

pub fn expect_same_state(edit notebook: Notebook, model: Model) {
  expect say(edit notebook, "show").ends_with("{mass_budget(model)}\n{situation(model)}")
  debriefing = say(edit notebook, "debrief")
  expect in_one_line(debriefing).contains("where {stage_table(model)} {mass_budget(model)}")
  advice = if is_docking_better(model) { "\nType 'dock' first." } else { "" }
  expect verdict_in(debriefing) == "{verdict(model)}{advice}"
  promises.expect_figure_is_what_is_left(notebook, rest_of_trip(model))
}

fn in_one_line(reply: Str) -> Text { reply.words().list().join(" ") }

pub fn on_the_pad(parts: [Part], moon: Moon) -> (Notebook, Model) {
  var notebook = notebook_after(["add {parts.map(part => part.name).join(" ")}"])
  model = Model(parts, moon)
  expect in_one_line(say(edit notebook, "show")).contains("speed change {workshop_table(model)}")
  expect say(edit notebook, "mission {moon.name}").starts_with("Mission to")
  expect_same_state(edit notebook, model)
  (notebook, model)
}
