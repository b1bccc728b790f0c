// Handles one connection, which has a notebook of its own.
//
// A shutdown has to reach the farewell within `shutdown_timeout`, whatever the caller is doing. So
// a connection waits only where a shutdown can interrupt it, for a line or in pacing.stet's pause,
// and it begins no more commands once the server is stopping.
import tasks
import server/listener
import ./farewell
import ./notebook { Notebook }
import ./pacing { Pacer }
import ./protocol
import ./reference
import ./refusal { Refusal }

const max_line_size = 4_096

pub const options: listener.Options = listener.Options {
  idle_timeout: 1h,   // A person is typing, and may stop to think.
  write_timeout: 1m,  // This is what cuts off a caller who has stopped reading. See pacing.stet.
  shutdown_timeout: 4s,
  files_per_connection: 0,
  memory_per_connection: 64 << 10,
  limits: tasks.Limits { cpu: :per_slice(10s), memory: 4 << 20 },
}

pub fn handle_connection(edit connection: listener.Connection) {
  var notebook = Notebook()
  converse(edit connection, edit notebook) catch reason {
    if reason is :idle | :draining { farewell.give_ship_back(edit connection, notebook) }
    fail reason
  }
}

// A line that isn't a command leaves the connection open. A typo mustn't cost the designer her
// ship, and a caller that speaks some other protocol can reach nothing but its own notebook.
fn converse(edit connection: listener.Connection, edit notebook: Notebook) {
  var reply: Text = "{reference.greeting}\n", pacer = Pacer()
  loop {
    pacer.send(edit connection, "{reply}{notebook.prompt()}")
    connection.mark_idle()  // A shutdown doesn't wait for a connection that is between requests.
    reply = {
      match protocol.parse(read_line(edit connection)) {
        none => ""
        some(:quit) => return connection.send("{notebook.run(:quit)}\n")
        some(command) => "{notebook.run(command)}\n"
      }
    } catch Refusal(refusal) {
      "Refused: {refusal.explanation()}\n"
    }
  }
}

fn read_line(edit connection: listener.Connection) -> List<u8> {
  line = connection.read_line(max_line_size) catch :too_long {
    skip_long_line(edit connection)
    fail Refusal.line_too_long(max_line_size)
  }

  farewell.give_up_if_stopping()
  line
}

// Nothing can be sent once Connection.skip_line has been interrupted, not even a farewell. So this
// drops the line a piece at a time, and only ever waits as it would for a short one.
fn skip_long_line(edit connection: listener.Connection) {
  loop {
    farewell.give_up_if_stopping()
    connection.skip(max_line_size)
    _ = connection.read_line(max_line_size) catch :too_long { continue }
    return
  }
}
