// Why a command was refused, and how that's put to the designer.

pub type Refusal =
  | line_too_long(max_bytes: Int)
  | not_plain_text
  | unknown_command(word: Text)
  | usage(Text)

pub fn Refusal.explanation(self) -> Text {
  match self {
    :line_too_long(max_bytes) => "a line can have {max_bytes.with_commas()} characters at most."
    :not_plain_text => "use only plain letters, digits and spaces."
    :unknown_command(word) => "there's no command called '{word}'. Try 'help'."
    :usage(usage) => "write that as '{usage}'."
  }
}
