// Why a command was refused, and how that's put to the designer.

pub type Refusal =
  | line_too_long(max_bytes: Int)
  | not_plain_text
  | unknown_command(word: Text)
  | usage(Text)
  | unknown_part(word: Text)
  | no_such_slot(Int)
  | too_many_parts(max_parts: Int)

pub fn Refusal.explanation(self) -> Text {
  match self {
    :line_too_long(max_bytes) => "a line can have {max_bytes.with_commas()} characters at most."
    :not_plain_text => "use only plain letters, digits and spaces."
    :unknown_command(word) => "there's no command called '{word}'. Try 'help'."
    :usage(usage) => "write that as '{usage}'."
    :unknown_part(word) => "there's no part called '{word}'. Try 'catalog'."
    :no_such_slot(slot) => "the ship has no slot {slot}. Try 'show'."
    :too_many_parts(max_parts) => "a ship can have {max_parts} parts at most."
  }
}
