// Reads the verdict, which is a debriefing's last paragraph, and names its usual sentences.
import ./notebook { Notebook }
import ./transcript { notebook_after, say }

pub const can_finish = "Nothing has fallen short. The ship has what it takes to finish the trip."

pub const will_fall_short =
  "The design will fall short, if you fly on stage by stage and park nothing more."

pub const fell_short = "The design fell short."
pub const dock_first = "Type 'dock' first."

pub fn verdict_in(debriefing: Str) -> Text {
  debriefing.split_text("\n\n").last() else panic("the reply is empty")
}

pub fn verdict_of(edit notebook: Notebook) -> Text { verdict_in(say(edit notebook, "debrief")) }

// The verdict's lines, after these lines have been typed into a new notebook.
pub fn verdict_after(lines: [Text]) -> List<Text> {
  var notebook = notebook_after(lines)
  verdict_of(edit notebook).lines().map(line => copy line)
}
