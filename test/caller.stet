// Talks to the server as a caller does, and checks what it says.
import net
import tasks

pub const prompt = "workshop> "

// Sends the lines and hangs up, and returns all that the server said.
pub fn converse(port: net.Port, lines: Str) -> Text {
  ask_and_read_to_end(net.connect("127.0.0.1", port), "{lines}\nquit")
}

pub fn greeted_client(port: net.Port) -> net.Conn {
  client = net.connect("127.0.0.1", port)
  check_reply(read_to_prompt(client), "Rocket Staging Notebook\n")
  client
}

pub fn ask(client: net.Conn, line: Str) -> Text {
  client.add("{line}\n".bytes)
  read_to_prompt(client)
}

pub fn ask_and_read_to_end(client: net.Conn, lines: Str) -> Text {
  client.add("{lines}\n".bytes)
  read_to_end(client)
}

pub fn read_to_prompt(client: net.Conn) -> Text {
  var heard = List<u8>()
  while not (heard.ends_with(prompt) or heard.ends_with("mission> ")) {
    heard.extend(client.next() else break)
  }

  heard.utf8_lossy()
}

// It fails if the connection is reset.
pub fn read_to_end(client: net.Conn) -> Text {
  var heard = List<u8>()
  while client.next() is some(bytes) { heard.extend(bytes) }
  heard.utf8_lossy()
}

// It takes 10 KB a second, for longer than a shutdown lasts, and then the rest.
pub fn read_slowly(client: net.Conn) -> Text {
  var heard = List<u8>()
  for _ in 0..45 {
    if Net.read(client, edit heard, 1_000) is not :ok(_) { panic("the replies ended early") }
    _ = tasks.sleep(100ms)
  }

  "{heard.utf8_lossy()}{read_to_end(client)}"
}

pub fn check_whole_reply(reply: Str, expected: Str) {
  if reply != expected {
    Log.line("expected just {expected}, and not {reply}")
    panic("a reply was wrong")
  }
}

pub fn check_reply(reply: Str, expected: Str) {
  if not reply.contains(expected) {
    Log.line("expected {expected} in {reply}")
    panic("a reply was wrong")
  }
}
