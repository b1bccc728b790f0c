// One designer's notebook, which carries out her commands. Nothing here waits.
import ./blueprint
import ./debrief
import ./design { Change, Design }
import ./mission { Mission }
import ./plan
import ./protocol { Action, Command, ListedStep, Step }
import ./reference
import ./refusal { Refusal }
import ./route { Moon }
import ./status

// It's in mission mode while it has a mission, and otherwise in workshop mode.
pub type Notebook { design: Design, mission: Mission? = none }

pub fn Notebook.new() -> Notebook { Notebook { design: Design() } }

// Every reply ends with this, so it also tells a program that the reply is complete.
pub fn Notebook.prompt(self) -> Str {
  if @mission is none { "workshop> " } else { "mission> " }
}

// A notebook ends with its connection, so the designer is given this line to keep. It's empty if
// there's no ship.
pub fn Notebook.keepsake(self) -> Text {
  "To build your ship again: {@design.recipe() else return ""}\n"
}

// Returns the reply.
pub fn Notebook.run(edit self, command: Command) -> Text {
  // A command that's refused changes nothing.
  claim if fails { self == old self }

  // Nor does asking for a plan.
  claim if command is :plan(_) { self == old self }

  // A list is accepted just when each of its steps would be, one to a line, and ends as they would.
  claim if command is :list(steps) {
    if one_to_a_line(old self, steps) is some(typed) { succeeds and self == typed } else { fails }
  }

  claim if command is :step(step) {
    if after_step(old self, step) is some(typed) { succeeds and self == typed } else { fails }
  }

  // Nothing that's typed during a mission changes the design.
  claim if old @mission is not none { @design == old @design }

  // Nor does it change the parts that are flying.
  claim if old @mission is some(before) and @mission is some(after) {
    after.stages.map(stage => stage.parts) == before.stages.map(stage => stage.parts)
  }

  // Nor does it start the mission again: no burn is undone, and no dropped stage comes back.
  claim if old @mission is some(before) and @mission is some(after) {
    after.burns.first_items(before.burns.size) == before.burns
      and every index, stage in before.stages {
        if stage.whereabouts is :dropped { after.stages[index] == stage }
      }
  }

  match command {
    :change(change) => @change_design(change)
    :plan(moon) => @plan_trip(moon)
    :step(step) => @make_step(step)
    :list(steps) => @make_steps(steps)
    :debrief => debrief.page(@mission else fail Refusal.in_workshop)
    :workshop => @end_mission()
    :show => if @mission is some(mission) { status.page(mission) } else { blueprint.page(@design) }
    :catalog => reference.catalog_page()
    :moons => reference.moons_page()
    :help => reference.help_page()
    :quit => "{@keepsake()}Goodbye."
  }
}

// The notebook after each step is typed by itself. It's none if any is refused.
spec fn one_to_a_line(notebook: Notebook, steps: [ListedStep]) -> Notebook? {
  last = steps.last() else return notebook
  after_step(try one_to_a_line(notebook, steps[..steps.size - 1]), last.step)
}

// Only claims use this. `run` claims that it's what a step does alone.
fn after_step(notebook: Notebook, step: Step) -> Notebook? {
  var after = copy notebook
  _ = after.make_step(step) catch _ { return none }
  after
}

fn Notebook.change_design(edit self, change: Change) -> Text {
  if @mission is not none { fail Refusal.in_mission }
  @design.apply(change)
  blueprint.summary(@design)
}

fn Notebook.plan_trip(self, moon: Moon) -> Text {
  if @mission is not none { fail Refusal.in_mission }
  plan.page(@design, moon)
}

// The steps are made on a draft, so that a list that's refused partway changes nothing.
fn Notebook.make_steps(edit self, steps: [ListedStep]) -> Text {
  var draft = copy self, lines = List<Text>()
  for index, listed in steps {
    invariant one_to_a_line(self, steps[..index]) == draft

    reply = draft.make_step(listed.step) catch refusal {
      fail Refusal.in_list(refusal, index + 1, steps.size)
    }

    shown = if index + 1 == steps.size { reply[..] } else { reply.cut('\n').0 }
    lines.push("{listed.wording}: {shown}")
  }

  self = draft
  lines.join("\n")
}

fn Notebook.make_step(edit self, step: Step) -> Text {
  match step {
    :start_mission(moon) => @start_mission(moon)
    :act(action) => @act(action)
  }
}

fn Notebook.start_mission(edit self, moon: Moon) -> Text {
  if @mission is not none { fail Refusal.in_mission }
  mission = Mission(@design, moon)
  @mission = mission
  status.briefing(mission)
}

fn Notebook.act(edit self, action: Action) -> Text {
  edit mission = @mission else fail Refusal.in_workshop
  match action {
    :fly(maneuver) => {
      burn = mission.fly(maneuver)
      status.after_burn(mission, burn)
    }
    :fly_next => {
      burn = mission.fly_next()
      status.after_burn(mission, burn)
    }
    :drop => {
      index = mission.drop()
      status.after_drop(mission, index)
    }
    :park(side, stage_number) => {
      mission.park(side, stage_number)
      "Parked the stages {side.name} stage {stage_number}. {status.ship_now(mission)}"
    }
    :dock => {
      mission.dock()
      "Docked. {status.ship_now(mission)}"
    }
  }
}

fn Notebook.end_mission(edit self) -> Text {
  if @mission is none { fail Refusal.in_workshop }
  @mission = none
  "Back in the workshop, with the ship as you designed it.\n{blueprint.summary(@design)}"
}
