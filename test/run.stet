// Tries the built server on real sockets. The program's path is in PROGRAM, and a free port is in
// PORT.
import exec
import net
import settings
import tasks

fn main() {
  program = Env.get("PROGRAM") else panic("PROGRAM isn't set")
  port = settings.port("PORT") else panic("PORT isn't set")
  command = exec.any_program(program, ["--listen", "127.0.0.1:{port}"])
  :started(server) = exec.start(command, exec.Start { output: :pipe, error: :inherit })
    else panic("the server didn't start")
  if Exec.stream(server, :output)?.next() is none { panic("the server didn't start") }

  fly_to_pip_and_back(port)
  check_reply(converse(port, "{"x".repeat(10_000_000)}\nadd pod"), "1 part in 1 stage")
  _ = tasks.map_index(200, _ => fly_the_largest_ship(port))

  if exec.stop(server, :term, 10s) is not :exited(0) { panic("the server didn't stop cleanly") }
}

fn fly_to_pip_and_back(port: net.Port) {
  ship = "add condor silo silo silo separator heron barrel barrel barrel separator wren drum pod"
  flight = "liftoff\ndrop\nburn\ntransfer\ndrop\nburn\nland\nliftoff\ntransfer\nland"
  check_reply(converse(port, "{ship}\nmission pip\n{flight}\ndebrief"), "It worked!")
}

// It has all 200 parts, and burns each of the 61 stages that have fuel.
fn fly_the_largest_ship(port: net.Port) {
  booster = "{"roc ".repeat(6)}{"tower ".repeat(11)}separator "
  ship = "add {booster}{"heron barrel separator ".repeat(60)}wren pod"
  flight = "burn\nburn\ndrop\n".repeat(61)
  reply = converse(port, "{ship}\nadd pod\nshow\nmission gorm\ndebrief\n{flight}show\ndebrief")
  check_reply(reply, "200 parts in 62 stages")
  check_reply(reply, "Refused: a ship can have 200 parts at most.")
  check_reply(reply, "Stage 61 burned")
  check_reply(reply, "The design fell short.")
}

// Sends the lines and hangs up, and returns all that the server said.
fn converse(port: net.Port, lines: Str) -> Text {
  client = net.connect("127.0.0.1", port)
  client.add("{lines}\nquit\n".bytes)
  var heard = List<u8>()
  while client.next() is some(bytes) { heard.extend(bytes) }
  heard.utf8_lossy()
}

fn check_reply(reply: Str, expected: Str) {
  if not reply.contains(expected) {
    Log.line("expected {expected} in {reply}")
    panic("a reply was wrong")
  }
}
