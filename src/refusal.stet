// Why a command was refused, and how that's put to the designer.
import ./units { force }

pub type Refusal =
  | line_too_long(max_bytes: Int)
  | not_plain_text
  | unknown_command(word: Text)
  | usage(Text)
  | unknown_part(word: Text)
  | no_such_slot(Int)
  | too_many_parts(max_parts: Int)
  | unknown_moon(word: Text)
  | no_cabin
  | in_mission
  | in_workshop
  | mission_over
  | wrong_place(maneuver: Text, place: Text)
  | unfinished(leg: Text)
  | no_engine(stage_number: Int)
  | no_fuel(stage_number: Int)
  | too_heavy(stage_number: Int, thrust: Int, weight: Int)
  | not_attached(stage_number: Int)
  | nothing_to_park(side: Text, stage_number: Int)
  | nothing_parked(place: Text)
  | not_a_step
  | in_list(cause: Refusal, step_number: Int, step_count: Int)

pub fn Refusal.explanation(self) -> Text {
  match self {
    :line_too_long(max_bytes) => "a line can have {max_bytes.with_commas()} characters at most."
    :not_plain_text => "use only plain letters, digits and spaces."
    :unknown_command(word) => "there's no command called '{word}'. Try 'help'."
    :usage(usage) => "write that as '{usage}'."
    :unknown_part(word) => "there's no part called '{word}'. Try 'catalog'."
    :no_such_slot(slot) => "the ship has no slot {slot}. Try 'show'."
    :too_many_parts(max_parts) => "a ship can have {max_parts} parts at most."
    :unknown_moon(word) => "there's no moon called '{word}'. Try 'moons'."
    :no_cabin => "the crew needs a cabin on the ship that you fly."
    :in_mission => "you can't do that during a mission. Type 'workshop' to end it."
    :in_workshop => "you're in the workshop. Type 'mission MOON' to fly."
    :mission_over => "the crew is home, so this mission is over."
    :wrong_place(maneuver, place) => "'{maneuver}' makes no sense while the ship is {place}."
    :unfinished(leg) => "the {leg} isn't finished. Try 'show'."
    :no_engine(number) => "stage {number} has no engine."
    :no_fuel(number) => "stage {number} has no fuel, and can't draw any across a separator."
    :too_heavy(number, thrust, weight) => "stage {number}'s thrust of {force(thrust)} doesn't exceed the ship's weight of {force(weight)}."
    :not_attached(number) => "the ship has no stage {number} attached. Try 'show'."
    :nothing_to_park(side, number) => "nothing is attached {side} stage {number}."
    :nothing_parked(place) => "nothing is parked {place}."
    :not_a_step => "commas can only join a mission's steps, as in 'drop, burn'."
    :in_list(cause, number, count) =>
      "{cause.explanation()}\nThat was step {number} of {count}, so none of the steps was made."
  }
}
