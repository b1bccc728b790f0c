// Parses a line into a command.
import ./refusal { Refusal }

// The first word of each command, with what `help` says about it.
pub table Verb | usage: Str | summary: Str {
  catalog      | "catalog"  | "list the parts"
  help         | "help"     | "list these commands"
  quit         | "quit"     | "hang up"
}

pub type Command = catalog | help | quit

// Returns none for a blank line. Capitals and extra spaces don't matter.
pub fn parse(line: [u8]) -> Command? {
  // A refusal may repeat a word, so nothing gets past here that a terminal would act on.
  if not line.all(byte => byte is ' '..='~' | '\t') { fail Refusal.not_plain_text }
  text = line.utf8_lossy().lower_ascii()
  words = text.words().list()
  first = try words.first()
  verb = Verb.from_name(first) else fail Refusal.unknown_command(first)
  match (verb, words[1..]) {
    (:catalog, []) => :catalog
    (:help, []) => :help
    (:quit, []) => :quit
    else => fail Refusal.usage(verb.usage)
  }
}
