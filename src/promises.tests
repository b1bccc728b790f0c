// What the replies promise the designer, checked by typing on and seeing what happens. Nothing here
// knows the rules, so it can't share their mistakes with the model.
import ./notebook { Notebook }
import ./route { Moon }
import ./transcript { say }
import ./verdicts { dock_first, fell_short, verdict_of }

// Call this with each line of a mission, before it's typed.
pub fn expect_promises_kept(notebook: Notebook, line: Str) {
  var trial = copy notebook
  verdict = verdict_of(edit trial)
  reply = say(edit trial, line)
  next_verdict = verdict_of(edit trial)

  page = say(edit trial, "show")
  expect_advice_works(trial, reply)
  expect_advice_works(trial, page)

  // She can't get farther than the debriefing said, just by flying on and docking.
  if line is "burn" | "dock" { expect speed_missing(next_verdict) >= speed_missing(verdict) }

  // If she's told that nothing has fallen short, the trip can still end with a landing made.
  if verdict.starts_with("Nothing has fallen short") { expect can_work(notebook) }

  // A verdict with no 'if' in it is final, whatever she types.
  if is_final(verdict) {
    expect not reply.contains(" burned ") and is_final(next_verdict)
  }
}

// Whether flying on, with any choice of dockings, ends in "It worked!".
fn can_work(notebook: Notebook) -> Bool {
  var trial = copy notebook
  loop {
    var docked = copy trial
    if say(edit docked, "dock").starts_with("Docked") and can_work(docked) { return true }
    reply = say(edit trial, "burn")
    if reply.starts_with("Refused") and not drops_as_forecast(edit trial, reply) { break }
  }

  verdict_of(edit trial).starts_with("It worked!")
}

// Flies on stage by stage, and docks just when a reply says to. What the debriefing said would be
// missing has to be the rest of the trip, less what the burns gave.
pub fn expect_figure_is_what_is_left(notebook: Notebook, rest_of_trip: Int) {
  var trial = copy notebook, left = rest_of_trip
  verdict = verdict_of(edit trial)
  var reply = copy verdict
  loop {
    if reply.ends_with(dock_first) { expect say(edit trial, "dock").starts_with("Docked") }

    reply = say(edit trial, "burn")
    if reply.starts_with("Stage") {
      left -= speed_after(reply, " kg for ") else panic("a burn says what it gave")
    } else if not drops_as_forecast(edit trial, reply) {
      break
    }
  }

  expect speed_missing(verdict) == left
}

// Types these steps as one list. That has to do what they'd do one to a line, or else nothing if
// any of them would be refused. Returns whether it was accepted.
pub fn type_as_list(edit notebook: Notebook, steps: [Text]) -> Bool {
  before = copy notebook
  var by_line = copy notebook, expected = List<Text>()
  reply = say(edit notebook, steps.join(", "))
  for index, step in steps {
    alone = say(edit by_line, step)
    if alone.starts_with("Refused") {
      expect reply
        == "{alone}\nThat was step {index + 1} of {steps.size}, so none of the steps was made."
      expect notebook == before
      return false
    }

    expected = expected.first_items(index) + "{step}: {alone}".lines().map(line => copy line)
  }

  expect reply == expected.join("\n")
  expect notebook == by_line
  true
}

// Asks for a plan in the workshop, and then types its commands, both one to a line and pasted as
// one, and in their place makes its edit.
pub fn expect_plan_is_kept(notebook: Notebook, moon: Moon) {
  var trial = copy notebook
  plan = say(edit trial, "plan {moon.name}")
  expect trial == notebook

  commands = plan.lines().filter_map(line => line.strip_prefix("To fly it: "))[0]
  var left = moon.round_trip_cost()
  for line in commands.split_text(", ") {
    reply = say(edit trial, line)
    expect not reply.starts_with("Refused")
    left -= speed_after(reply, " kg for ") else 0
  }

  var pasted = copy notebook
  expect not say(edit pasted, commands).starts_with("Refused")
  expect pasted == trial

  verdict = verdict_of(edit trial)
  if best_outcome(plan).starts_with("home") {
    expect verdict.starts_with("It worked!")
  } else {
    expect best_outcome(plan) == "{left.with_commas()} m/s short."
    expect speed_missing(verdict) == left
  }

  advice = plan.cut_text("After '").1 else return
  (change, promised) = advice.cut_text("': ")
  trial = notebook
  expect not say(edit trial, change).starts_with("Refused")
  expect best_outcome(say(edit trial, "plan {moon.name}")) == promised
}

fn best_outcome(plan: Str) -> Text {
  line = plan.lines().first_where(line => line.starts_with("With ")) else plan.lines()[0]
  line.cut_text(": ").1 else panic("the line ends with an outcome")
}

// Drops a stage whose burn was refused, unless it's too weak for a liftoff or is the crew's last.
fn drops_as_forecast(edit notebook: Notebook, refusal: Str) -> Bool {
  page = say(edit notebook, "show")
  if refusal.contains("thrust") and page.contains("liftoff") { return false }
  say(edit notebook, "drop").starts_with("Dropped")
}

// Follows advice such as "Type 'drop' 2 times, then 'burn'." None of it may be refused.
fn expect_advice_works(notebook: Notebook, reply: Str) {
  advice = reply.cut_text("Type ").1 else return
  var trial = copy notebook
  for step in advice.split_text(", then ") {
    [_, line, rest] = step.split('\'').list() else panic("a step quotes one line")
    times = rest.words().first()?.to_int() else 1
    for _ in 0..times { expect not say(edit trial, line).starts_with("Refused") }
  }
}

fn is_final(verdict: Str) -> Bool { verdict.starts_with(fell_short) }

fn speed_missing(verdict: Str) -> Int { speed_after(verdict, "the rest of the trip takes ") else 0 }

fn speed_after(reply: Str, words: Str) -> Int? {
  rest = try reply.cut_text(words).1
  rest.cut(' ').0.replace(",", "").to_int() else panic("it's a number")
}
