// Types README.md's examples into one notebook, in the order given.
import ./notebook { Notebook }
import ./transcript { say }

const readme: Str = embed "../README.md"

// `reply` is what's shown under the line.
data Example { prompt: Text, line: Text, reply: Text = "" }

// An example starts at a prompt in an indented block, and ends at the next one or with its block.
fn examples() -> List<Example> {
  var found = List<Example>(), is_in_example = false
  for row in readme.lines() {
    shown = row.trim_prefix("    ")
    if shown.cut_text("> ") is (mode, some(line)) and mode is "workshop" | "mission" {
      found.push(Example { prompt: "{mode}> ", line })
      is_in_example = true
    } else if is_in_example and (row.is_empty() or row.starts_with("    ")) {
      found[found.size - 1].reply.add("{shown}\n")
    } else {
      is_in_example = false
    }
  }

  found
}

test "README.md's examples run as shown" {
  var notebook = Notebook()
  for example in examples() {
    expect notebook.prompt() == example.prompt
    (reply, shown) = (say(edit notebook, example.line), example.reply.trim_end())
    if shown.strip_prefix("...") is some(ending) {
      expect reply.ends_with(ending)
    } else {
      expect reply == shown
    }
  }

  // They were found, right to the end.
  expect examples().last()?.line == "quit"
}
