// One designer's notebook, which carries out her commands. Nothing here waits.
import ./protocol { Command }
import ./reference

pub type Notebook {}

pub fn Notebook.new() -> Notebook { Notebook {} }

// Every reply ends with this, so it also tells a program that the reply is complete.
pub fn Notebook.prompt(self) -> Str { "workshop> " }

// Returns the reply.
pub fn Notebook.run(self, command: Command) -> Text {
  match command {
    :catalog => reference.catalog_page()
    :help => reference.help_page()
    :quit => "Goodbye."
  }
}
