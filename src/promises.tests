// What the replies promise the designer, checked by typing on and seeing what happens. Nothing here
// knows the rules, so it can't share their mistakes with the model.
import ./notebook { Notebook }
import ./transcript { say }

// Call this with each line of a mission, before it's typed.
pub fn expect_promises_kept(notebook: Notebook, line: Str) {
  var trial = copy notebook
  verdict = verdict_of(edit trial)
  reply = say(edit trial, line)
  next_verdict = verdict_of(edit trial)

  page = say(edit trial, "show")
  expect_advice_works(trial, reply)
  expect_advice_works(trial, page)

  // She can't get farther than the debriefing said, just by flying on and docking.
  if line is "burn" | "dock" { expect speed_missing(next_verdict) >= speed_missing(verdict) }

  // A verdict with no 'if' in it is final, whatever she types.
  if is_final(verdict) {
    expect not reply.contains(" burned ") and is_final(next_verdict)
  }
}

// Follows advice such as "Type 'drop' 2 times, then 'burn'." None of it may be refused.
fn expect_advice_works(notebook: Notebook, reply: Str) {
  advice = reply.cut_text("Type ").1 else return
  var trial = copy notebook
  for step in advice.split_text(", then ") {
    [_, line, rest] = step.split('\'').list() else panic("a step quotes one line")
    times = rest.words().first()?.to_int() else 1
    for _ in 0..times { expect not say(edit trial, line).starts_with("Refused") }
  }
}

fn is_final(verdict: Str) -> Bool { verdict.starts_with("The design fell short.") }

fn verdict_of(edit notebook: Notebook) -> Text {
  say(edit notebook, "debrief").split_text("\n\n").last() else panic("the reply is empty")
}

fn speed_missing(verdict: Str) -> Int {
  (_, rest) = verdict.cut_text("the rest of the trip takes ")
  speed = rest else return 0
  speed.trim_suffix(" m/s.").replace(",", "").to_int() else panic("it's a number")
}
