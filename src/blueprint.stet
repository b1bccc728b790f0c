// What the workshop shows of a design.
import unicode
import ./catalog { Part }
import ./design { Design }
import ./physics
import ./stage { Stage }
import ./units { force, kg, speed }

// A picture of the ship, with each part's slot beside it, and then what each stage can do.
pub fn page(design: Design) -> Text {
  recipe = design.recipe() else return summary(design)
  var rows = List<List<Text>>()
  for index, part in reverse design.parts {
    rows.push(["{index + 1}", picture(part), part.name, kg(part.mass())])
  }

  drawing = unicode.format_table(rows, [:right, :left, :left, :right])
  "{drawing}\n{stage_table(stage.split(design.parts))}\n{summary(design)}\nTo build it again: {recipe}"
}

// The line that follows each edit.
pub fn summary(design: Design) -> Text {
  if design.parts.is_empty() {
    return "The workshop is empty. Stack from the ground up, as in 'add heron barrel pod'."
  }

  stages = stage.split(design.parts).size.with_noun("stage")
  "{design.parts.size.with_noun("part")} in {stages}, {kg(design.mass())}."
}

// Each stage's speed change supposes that it carries all the stages above it, and none below.
fn stage_table(stages: [Stage]) -> Text {
  var rows: List<List<Text>> = [["stage", "mass to push", "fuel", "thrust", "speed change"]]
  var mass = 0
  for index, stage in reverse stages {
    mass += stage.mass()
    ability = stage_ability(stage, mass)
    rows.push(["{index + 1}", kg(mass), kg(stage.fuel), force(stage.thrust()), ability])
  }

  unicode.format_table(rows, [:right, :right, :right, :right, :right])
}

fn stage_ability(stage: Stage, mass: Int) -> Text {
  exhaust_speed = stage.exhaust_speed() else return "no engine"
  if stage.fuel == 0 { return "no fuel" }
  speed(physics.speed_change(exhaust_speed, mass, stage.fuel))
}

table picture(part: Part) -> Str {
  :pod       => `    /o\    `
  :capsule   => `   /o o\   `
  :habitat   => `  (o o o)  `
  :flask     => `    |:|    `
  :drum      => `   |:::|   `
  :barrel    => `  |:::::|  `
  :silo      => ` |:::::::| `
  :tower     => `|:::::::::|`
  :wren      => `     A     `
  :finch     => `    /^\    `
  :moth      => `    }^{    `
  :heron     => `   /^^^\   `
  :condor    => `  /^^^^^\  `
  :roc       => ` /^^^^^^^\ `
  :separator => `  =======  `
}
