// Helpers that type into a notebook, with no connection.
import ./notebook { Notebook }
import ./protocol

pub fn say(edit notebook: Notebook, line: Str) -> Text {
  notebook.run(protocol.parse(line) else return "") catch refusal {
    "Refused: {refusal.explanation()}"
  }
}

// Each line has to be accepted.
pub fn notebook_after(lines: [Text]) -> Notebook {
  var notebook = Notebook()
  for line in lines { expect not say(edit notebook, line).starts_with("Refused") }
  notebook
}
