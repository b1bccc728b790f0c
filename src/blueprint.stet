// What the workshop shows of a design.
import unicode
import ./catalog { Part }
import ./design { Design }
import ./units { kg }

// A picture of the ship, with each part's slot beside it.
pub fn page(design: Design) -> Text {
  recipe = design.recipe() else return summary(design)
  var rows = List<List<Text>>()
  for index, part in reverse design.parts {
    rows.push(["{index + 1}", picture(part), part.name, kg(part.mass())])
  }

  drawing = unicode.format_table(rows, [:right, :left, :left, :right])
  "{drawing}\n{summary(design)}\nTo build it again: {recipe}"
}

// The line that follows each edit.
pub fn summary(design: Design) -> Text {
  if design.parts.is_empty() {
    return "The workshop is empty. Stack from the ground up, as in 'add heron barrel pod'."
  }

  "{design.parts.size.with_noun("part")}, {kg(design.mass())}."
}

table picture(part: Part) -> Str {
  :pod       => `    /o\    `
  :capsule   => `   /o o\   `
  :habitat   => `  (o o o)  `
  :flask     => `    |:|    `
  :drum      => `   |:::|   `
  :barrel    => `  |:::::|  `
  :silo      => ` |:::::::| `
  :tower     => `|:::::::::|`
  :wren      => `     A     `
  :finch     => `    /^\    `
  :moth      => `    }^{    `
  :heron     => `   /^^^\   `
  :condor    => `  /^^^^^\  `
  :roc       => ` /^^^^^^^\ `
  :separator => `  =======  `
}
