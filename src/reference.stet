// The pages that are the same for every ship.
import unicode
import ./catalog { Part }
import ./protocol { Verb }
import ./units { force, kg, speed }

pub const greeting = """
  Rocket Staging Notebook
  Could your spaceship reach a moon and come home? Stack it, fly it and find out.
  Type 'catalog' for the parts, or 'help' for the commands.
  """

pub fn help_page() -> Text {
  var rows = List<List<Text>>()
  for verb in Verb.all { rows.push([verb.usage, verb.summary]) }
  unicode.format_table(rows, []).trim_end()
}

pub fn catalog_page() -> Text {
  var rows: List<List<Text>> = [["part", "kind", "mass", "", ""]]
  for part in Part.all {
    rows.push([part.name, part.kind.name, kg(part.mass()), ability(part), part.note])
  }

  unicode.format_table(rows, [:left, :left, :right]).trim_end()
}

fn ability(part: Part) -> Text {
  match part.kind {
    :tank => "{kg(part.fuel)} of it fuel"
    :engine => "{force(part.thrust)}, {speed(part.exhaust_speed)}"
    :cabin | :separator => ""
  }
}
