// Tries the built server on real sockets. The program's path is in PROGRAM, and a free port is in
// PORT.
import exec
import net
import settings

fn main() {
  program = Env.get("PROGRAM") else panic("PROGRAM isn't set")
  port = settings.port("PORT") else panic("PORT isn't set")
  command = exec.any_program(program, ["--listen", "127.0.0.1:{port}"])
  :started(server) = exec.start(command, exec.Start { output: :pipe, error: :inherit })
    else panic("the server didn't start")
  if Exec.stream(server, :output)?.next() is none { panic("the server didn't start") }

  check_reply(converse(port, "catalog"), "condor")

  if exec.stop(server, :term, 10s) is not :exited(0) { panic("the server didn't stop cleanly") }
}

// Sends the lines and hangs up, and returns all that the server said.
fn converse(port: net.Port, lines: Str) -> Text {
  client = net.connect("127.0.0.1", port)
  client.add("{lines}\nquit\n".bytes)
  var heard = List<u8>()
  while client.next() is some(bytes) { heard.extend(bytes) }
  heard.utf8_lossy()
}

fn check_reply(reply: Str, expected: Str) {
  if not reply.contains(expected) {
    Log.line("expected {expected} in {reply}")
    panic("a reply was wrong")
  }
}
