// One designer's notebook, which carries out her commands. Nothing here waits.
import ./blueprint
import ./design { Design }
import ./protocol { Command, Change }
import ./reference

pub type Notebook { design: Design }

pub fn Notebook.new() -> Notebook { Notebook { design: Design() } }

// Every reply ends with this, so it also tells a program that the reply is complete.
pub fn Notebook.prompt(self) -> Str { "workshop> " }

// Returns the reply.
pub fn Notebook.run(edit self, command: Command) -> Text {
  claim if fails { self == old self }

  match command {
    :change(change) => @change_design(change)
    :show => blueprint.page(@design)
    :catalog => reference.catalog_page()
    :help => reference.help_page()
    :quit => "Goodbye."
  }
}

fn Notebook.change_design(edit self, change: Change) -> Text {
  match change {
    :add(parts) => @design.add_on_top(parts)
    :insert(slot, parts) => @design.insert(slot, parts)
    :remove(slot) => @design.remove(slot)
    :clear => @design = Design()
  }

  blueprint.summary(@design)
}
