// Parses a line into a command.
import ./catalog { Part }
import ./design { Change }
import ./mission { Side }
import ./refusal { Refusal }
import ./route { Maneuver, Moon }

// The first word of each command, with what `help` says about it.
pub table Verb | usage: Str               | summary: Str {
  add          | "add PART..."            | "stack parts on top of the ship, lowest first"
  insert       | "insert SLOT PART..."    | "slide parts in below the one in that slot"
  remove       | "remove SLOT"            | "take a part out"
  clear        | "clear"                  | "start again with no parts"
  plan         | "plan MOON"              | "see how to fly there and back, or what would help"
  mission      | "mission MOON"           | "take the ship to the launch pad"
  liftoff      | "liftoff"                | "climb from the ground to orbit"
  transfer     | "transfer"               | "cross from one world's orbit to the other's"
  land         | "land"                   | "come down from orbit"
  burn         | "burn"                   | "carry on with a maneuver, or start the trip's next one"
  drop         | "drop"                   | "let go of the lowest stage"
  park         | "park above|below STAGE" | "leave the stages on that side of a stage here"
  dock         | "dock"                   | "rejoin the stages that are parked here"
  debrief      | "debrief"                | "see what each stage supplied, and where it fell short"
  workshop     | "workshop"               | "end the mission, and go back to the design"
  show         | "show"                   | "look at the ship"
  catalog      | "catalog"                | "list the parts"
  moons        | "moons"                  | "list the moons, and what each trip takes"
  help         | "help"                   | "list these commands"
  quit         | "quit"                   | "hang up"
}

pub type Command =
  | change(Change)
  | plan(Moon)
  | step(Step)
  | list(List<ListedStep>)
  | debrief
  | workshop
  | show
  | catalog
  | moons
  | help
  | quit

// One step of a mission, from going to the pad onward.
pub type Step = start_mission(Moon) | act(Action)

// `wording` is what was typed for the step, in lower case with single spaces.
pub data ListedStep { wording: Text, step: Step }

// Something that's done in a mission.
pub type Action = fly(Maneuver) | fly_next | drop | park(side: Side, stage_number: Int) | dock

// What's typed for it.
pub fn Action.line(self) -> Text {
  match self {
    :fly(maneuver) => maneuver.name
    :fly_next => "burn"
    :drop => "drop"
    :park(side, stage_number) => "park {side.name} {stage_number}"
    :dock => "dock"
  }
}

// Returns none for a blank line. Capitals and extra spaces don't matter.
pub fn parse(line: [u8]) -> Command? {
  // A refusal may repeat a word, so nothing gets past here that a terminal would act on.
  if not line.all(byte => byte is ' '..='~' | '\t') { fail Refusal.not_plain_text }
  text = line.utf8_lossy().lower_ascii()
  if text.has(',') { :list(parse_list(text.split(',').list())) } else { parse_single(text) }
}

fn parse_list(pieces: [Str]) -> List<ListedStep> {
  var steps = List<ListedStep>()
  for index, piece in pieces {
    step = parse_step(piece, is_first: index == 0)
      else fail Refusal.in_list(:not_a_step, index + 1, pieces.size)
    steps.push(ListedStep { wording: piece.words().list().join(" "), step })
  }

  steps
}

// Returns none if the piece isn't a step, whatever the reason. Only the first can start a mission.
fn parse_step(piece: Str, is_first: Bool) -> Step? {
  command = parse_single(piece) catch _ { return none }
  if command is some(:step(step)) and (is_first or step is :act(_)) { step } else { none }
}

fn parse_single(text: Str) -> Command? {
  words = text.words().list()
  first = try words.first()
  verb = Verb.from_name(first) else fail Refusal.unknown_command(first)
  match (verb, words[1..]) {
    (:add, [_, ..]) => :change(:add(parse_parts(words[1..])))
    (:insert, [slot, _, ..]) => :change(:insert(parse_number(slot, verb), parse_parts(words[2..])))
    (:remove, [slot]) => :change(:remove(parse_number(slot, verb)))
    (:clear, []) => :change(:clear)
    (:plan, [name]) => :plan(parse_moon(name))
    (:mission, [name]) => :step(:start_mission(parse_moon(name)))
    (:liftoff, []) => :step(:act(:fly(:liftoff)))
    (:transfer, []) => :step(:act(:fly(:transfer)))
    (:land, []) => :step(:act(:fly(:land)))
    (:burn, []) => :step(:act(:fly_next))
    (:drop, []) => :step(:act(:drop))
    (:park, ["above", stage]) => :step(:act(:park(:above, parse_number(stage, verb))))
    (:park, ["below", stage]) => :step(:act(:park(:below, parse_number(stage, verb))))
    (:dock, []) => :step(:act(:dock))
    (:debrief, []) => :debrief
    (:workshop, []) => :workshop
    (:show, []) => :show
    (:catalog, []) => :catalog
    (:moons, []) => :moons
    (:help, []) => :help
    (:quit, []) => :quit
    else => fail Refusal.usage(verb.usage)
  }
}

fn parse_parts(names: [Str]) -> List<Part> {
  names.map(name => Part.from_name(name) else fail Refusal.unknown_part(name))
}

fn parse_moon(name: Str) -> Moon { Moon.from_name(name) else fail Refusal.unknown_moon(name) }

fn parse_number(word: Str, verb: Verb) -> Int {
  word.parse_digits(10) else fail Refusal.usage(verb.usage)
}
