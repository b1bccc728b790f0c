// The pages that are the same for every ship.
import unicode
import ./catalog { Part }
import ./protocol { Verb }
import ./route { Leg, Moon }
import ./units { force, gravity, kg, speed }

pub const greeting = """
  Rocket Staging Notebook
  Could your spaceship reach a moon and come home? Stack it, fly it and find out.
  Type 'catalog' for the parts, 'moons' for where to go, or 'help' for the commands.
  """

pub fn help_page() -> Text {
  var rows = List<List<Text>>()
  for verb in Verb.all { rows.push([verb.usage, verb.summary]) }
  rows.push(["STEP, STEP...", "make several of a mission's steps in order"])
  unicode.format_table(rows, []).trim_end()
}

pub fn catalog_page() -> Text {
  var rows: List<List<Text>> = [["part", "kind", "mass", "fuel, or thrust and exhaust"]]
  for part in Part.all {
    rows.push([part.name, part.kind.name, kg(part.mass()), ability(part), part.note])
  }

  unicode.format_table(rows, [:left, :left, :right]).trim_end()
}

fn ability(part: Part) -> Text {
  match part.kind {
    :tank => "{kg(part.fuel)} of it fuel"
    :engine => "{force(part.thrust)}, {speed(part.exhaust_speed)}"
    :cabin | :separator => ""
  }
}

pub fn moons_page() -> Text {
  var rows: List<List<Text>> = [moon_row("", moon => moon.title)]
  rows.push(moon_row("gravity", moon => gravity(moon.gravity)))
  for leg in Leg.all {
    rows.push(moon_row(leg_heading(leg), moon => speed(leg.cost(moon))))
  }

  rows.push(moon_row("round trip", moon => speed(moon.round_trip_cost())))

  costs = unicode.format_table(rows, [:left, :right, :right, :right])
  "{costs}\nGravity at home is {gravity(route.home_gravity)}."
}

fn moon_row(heading: Str, cell: fn(Moon) -> Text) -> List<Text> {
  var row: List<Text> = [heading]
  for moon in Moon.all { row.push(cell(moon)) }
  row
}

table leg_heading(leg: Leg) -> Str {
  :launch   => "liftoff from home"
  :outbound => "transfer there"
  :descent  => "landing there"
  :ascent   => "liftoff from there"
  :inbound  => "transfer home"
  :reentry  => "landing at home"
}
