// Tries the built server on real sockets. The program's path is in PROGRAM, and a free port is in
// PORT.
import exec
import net
import settings
import tasks
import unix

const prompt = "workshop> "

fn main() {
  program = Env.get("PROGRAM") else panic("PROGRAM isn't set")
  port = settings.port("PORT") else panic("PORT isn't set")
  server = start_server(program, port, [])
  fail_to_start(program, port)
  fly_to_pip_and_back(port)
  end_without_a_newline(port)
  check_reply(converse(port, "{"x".repeat(10_000_000)}\nadd pod"), "1 part in 1 stage")
  fall_behind_and_catch_up(port)
  plan_the_hardest_ships(port)
  _ = tasks.map_index(200, _ => fly_the_largest_ship(port))
  paste_a_plan_with_the_most_stages(port)
  _ = tasks.map_index(200, _ => type_the_longest_lists(port))
  _ = tasks.map_index(200, _ => park_in_every_place(port))

  stop_in_the_middle_of_a_long_line(server, port)
  stop_with_ctrl_c(start_server(program, port, []), port)
  for backlog in backlogs {
    stop_with_backlog(start_server(program, port, []), port, backlog)
  }

  fill_the_server(program, port)
}

fn start_server(program: Str, port: net.Port, limits: List<exec.ResourceLimit>) -> exec.Child {
  command = exec.any_program(program, ["--listen", "127.0.0.1:{port}"])
  :started(server) = exec.start(command, exec.Start { output: :pipe, error: :inherit, limits })
    else panic("the server didn't start")
  if Exec.stream(server, :output)?.next() is none { panic("the server didn't start") }
  server
}

fn stop_server(server: exec.Child, signal: unix.SignalKind = :term) {
  if exec.stop(server, signal, 10s) is not :exited(0) { panic("the server didn't stop cleanly") }
}

// Another server has to be listening on the port.
fn fail_to_start(program: Str, port: net.Port) {
  without_address = exec.run(exec.any_program(program, []), timeout: 10s)
  if without_address.code() != 2 { panic("a server with no address didn't exit with 2") }

  second = exec.run(exec.any_program(program, ["--listen", "127.0.0.1:{port}"]), timeout: 10s)
  if second.code() != 1 { panic("a server on a port that's in use didn't exit with 1") }
}

fn end_without_a_newline(port: net.Port) {
  client = greeted_client(port)
  client.add("add pod\nadd drum".bytes)
  Net.shutdown(client)
  check_whole_reply(read_to_end(client), "1 part in 1 stage, 900 kg.\n{prompt}")
}

fn stop_with_ctrl_c(server: exec.Child, port: net.Port) {
  (flying, silent) = (greeted_client(port), greeted_client(port))
  check_reply(ask(flying, "add heron barrel pod"), "3 parts in 1 stage")
  check_reply(ask(flying, "mission pip, liftoff"), "liftoff: Stage 1 burned")
  stop_server(server, :int)
  check_whole_reply(read_to_end(flying), farewell("heron barrel pod"))
  check_whole_reply(read_to_end(silent), "\nThe server is shutting down.\n")
}

fn stop_in_the_middle_of_a_long_line(server: exec.Child, port: net.Port) {
  client = greeted_client(port)
  client.add("add heron barrel pod\n{"x".repeat(5_000)}".bytes)
  check_reply(read_to_prompt(client), "3 parts in 1 stage")
  stop_server(server)
  check_whole_reply(read_to_end(client), farewell("heron barrel pod"))
}

// Each caller sends rounds of `command`, an edit, `command` and the edit's undoing, in one write.
// The server is told to stop after `head_start`.
data Backlog {
  command: Text,
  rounds: Int,
  callers: Int = 1,
  reads_slowly: Bool = false,
  head_start: Duration = 200ms,
}

// In each of these, something takes longer than a shutdown has, or is more than a socket holds.
const backlogs: List<Backlog> = [
  Backlog { command: "plan luma", rounds: 300 },
  Backlog { command: "plan luma", rounds: 300, head_start: 1ms },
  Backlog { command: "plan luma", rounds: 300_000 },
  Backlog { command: "plan luma", rounds: 300, callers: 500 },
  Backlog { command: "help", rounds: 1_000_000 },
  Backlog { command: "help", rounds: 1_000, reads_slowly: true },
  Backlog { command: "show", rounds: 1_000, reads_slowly: true },
]

// Each caller has to get whole replies to her first commands, and then the ship as those left it.
fn stop_with_backlog(server: exec.Child, port: net.Port, backlog: Backlog) {
  clients = tasks.map_index(backlog.callers, _ => client_with_slowest_ship(port))
  round: List<Text> = [backlog.command, "remove 199", backlog.command, "add wren"]
  replies = round.map(line => ask(clients[0], line))
  lines = "{round.join("\n")}\n".repeat(backlog.rounds)
  (transcripts, _, _) = tasks.all(
    () => tasks.map(clients, client => {
      if backlog.reads_slowly { read_slowly(client) } else { read_to_end(client) }
    }),
    () => tasks.map(clients, client => client.add(lines.bytes)),
    () => {
      _ = tasks.sleep(backlog.head_start)
      stop_server(server)
    },
  )

  for heard in transcripts {
    made = heard.count(prompt)
    answered = replies.join("").repeat(made / 4) + replies[..made % 4].join("")
    ship: Text = if made % 4 >= 2 { slowest_ship().trim_suffix(" wren") } else { slowest_ship() }
    check_whole_reply(heard, "{answered}{farewell(ship)}")
  }
}

fn client_with_slowest_ship(port: net.Port) -> net.Conn {
  client = greeted_client(port)
  check_reply(ask(client, "add {slowest_ship()}"), "199 parts in 12 stages, 5,862,380 kg.")
  client
}

fn farewell(ship: Str) -> Text {
  "\nTo build your ship again: add {ship}\nThe server is shutting down.\n"
}

// The server sets no limit on callers, so its listener works one out from the limit on open files.
// It gives callers five eighths of those, as measured from 64 files to 512. A toolchain that shares
// them out differently would need another figure here.
const max_files = 128
const room = max_files * 5 / 8

fn fill_the_server(program: Str, port: net.Port) {
  few_files = exec.ResourceLimit { resource: :files, soft: max_files, hard: max_files }
  server = start_server(program, port, [few_files])
  var clients = List<net.Conn>()
  for _ in 0..room {
    client = greeted_client(port)
    check_reply(ask(client, "add pod"), "1 part in 1 stage")
    clients.push(client)
  }

  one_too_many = net.connect("127.0.0.1", port)
  check_whole_reply(read_to_end(one_too_many), "The server is full. Try again later.\n")

  // Each of the others still has her ship, and makes room for a newcomer when she quits.
  for client in clients {
    check_whole_reply(
      ask_and_read_to_end(client, "quit"),
      "To build your ship again: add pod\nGoodbye.\n",
    )
    Net.close(client)
    _ = greeted_client(port)
  }

  stop_server(server)
}

fn fly_to_pip_and_back(port: net.Port) {
  ship = "condor silo silo silo separator heron barrel barrel barrel separator wren drum pod"
  flight = "liftoff\ndrop\nburn\ntransfer\ndrop\nburn\nland\nliftoff\ntransfer\nland"
  check_reply(converse(port, "add {ship}\nmission pip\n{flight}\ndebrief"), "It worked!")
}

// Her commands wait while she isn't reading, and none is lost.
fn fall_behind_and_catch_up(port: net.Port) {
  client = greeted_client(port)
  help = ask(client, "help")
  client.add("{"help\n".repeat(2_000)}quit\n".bytes)
  _ = tasks.sleep(300ms)
  check_whole_reply(read_to_end(client), "{help.repeat(2_000)}Goodbye.\n")
}

// It has 12 stages and room for one more part, so its plan tries every edit.
fn slowest_ship() -> Text {
  booster = "{"roc ".repeat(9)}{"tower ".repeat(20)}separator heron heron heron tower tower tower"
  lander = " separator pod finch flask{" wren".repeat(12)}"
  "{booster}{lander.repeat(10)} wren wren wren"
}

// Both reach the moon's orbit with a cabin in each upper stage, so they can park in many ways.
fn plan_the_hardest_ships(port: net.Port) {
  reply = timed_plan(port, slowest_ship(), "luma")
  check_reply(reply, "199 parts in 12 stages")
  check_reply(reply, "With 'park above 11' at Luma: 1,576 m/s short.")
  check_reply(reply, "After 'insert ")

  giant = "{"roc ".repeat(13)}{"tower ".repeat(30)}separator heron heron heron{" tower".repeat(4)}"
  giant_reply = timed_plan(port, "{giant}{" separator pod".repeat(74)} pod", "pip")
  check_reply(giant_reply, "200 parts in 76 stages")
  check_reply(giant_reply, "With 'park above 3' at Pip: 368 m/s short.")
}

fn timed_plan(port: net.Port, ship: Str, moon: Str) -> Text {
  start = Clock.monotonic()
  reply = converse(port, "add {ship}\nplan {moon}")
  if Clock.monotonic() - start > 2s { panic("a plan took more than two seconds") }
  reply
}

// It has all 200 parts, and 61 stages that have fuel.
fn largest_ship() -> Text {
  booster = "{"roc ".repeat(6)}{"tower ".repeat(11)}separator "
  "{booster}{"heron barrel separator ".repeat(60)}wren pod"
}

// It burns each stage that has fuel.
fn fly_the_largest_ship(port: net.Port) {
  flight = "burn\nburn\ndrop\n".repeat(61)
  in_workshop = "add {largest_ship()}\nadd pod\nshow\nplan gorm"
  reply = converse(port, "{in_workshop}\nmission gorm\ndebrief\n{flight}show\ndebrief")
  check_reply(reply, "200 parts in 62 stages")
  check_reply(reply, "Refused: a ship can have 200 parts at most.")
  check_reply(reply, "To fly it: mission gorm, liftoff")
  check_reply(reply, "Stage 61 burned")
  check_reply(reply, "The design fell short.")
}

// A plan has a `drop` for each of these stages, and still has to fit in a line.
fn paste_a_plan_with_the_most_stages(port: net.Port) {
  ship = "condor silo silo{" separator".repeat(194)} heron barrel pod"
  plan = converse(port, "add {ship}\nplan pip")
  commands = plan.lines().filter_map(line => line.strip_prefix("To fly it: "))[0]
  reply = converse(port, "add {ship}\n{commands}")
  check_reply(reply, "200 parts in 195 stages")
  check_reply(reply, "drop: Dropped stage 194.")
  check_reply(reply, "burn: Stage 195 burned")
}

// Both lists have all 4,096 characters, and the first is refused at its last step.
fn type_the_longest_lists(port: net.Port) {
  steps = "mission pip{",park below 2,dock".repeat(226)}"
  lists = ["{steps},land".pad_end(4_096), "{steps},liftoff".pad_end(4_096)]
  reply = converse(port, "add {largest_ship()}\n{lists.join("\n")}")
  check_reply(
    reply,
    "That was step 454 of 454, so none of the steps was made.\nworkshop> mission pip: Mission to Pip.",
  )
  check_reply(reply, "with stage 1 lowest.\nliftoff: Stage 1 burned")
}

// With a stage in each place, the advice to dock has the most ways to compare.
fn park_in_every_place(port: net.Port) {
  booster = "{"roc ".repeat(5)}{"tower ".repeat(9)}separator{" heron".repeat(4)} tower tower"
  lander = "moth moth{" barrel".repeat(4)}{" separator".repeat(166)} pod"
  ship = "{booster} separator {lander}{" separator".repeat(5)}"
  outbound = "park above 172, liftoff, drop, burn, drop, park above 171, transfer, park above 170"
  hops = "land, park above 169{", liftoff, land".repeat(4)}"
  reply = converse(port, "add {ship}\nmission pip, {outbound}, {hops}, park below 169\ndebrief")
  check_reply(reply, "200 parts in 173 stages")
  check_reply(reply, "Type 'dock' first.\nmission> ")
}

// Sends the lines and hangs up, and returns all that the server said.
fn converse(port: net.Port, lines: Str) -> Text {
  ask_and_read_to_end(net.connect("127.0.0.1", port), "{lines}\nquit")
}

fn greeted_client(port: net.Port) -> net.Conn {
  client = net.connect("127.0.0.1", port)
  check_reply(read_to_prompt(client), "Rocket Staging Notebook\n")
  client
}

fn ask(client: net.Conn, line: Str) -> Text {
  client.add("{line}\n".bytes)
  read_to_prompt(client)
}

fn ask_and_read_to_end(client: net.Conn, lines: Str) -> Text {
  client.add("{lines}\n".bytes)
  read_to_end(client)
}

fn read_to_prompt(client: net.Conn) -> Text {
  var heard = List<u8>()
  while not (heard.ends_with(prompt) or heard.ends_with("mission> ")) {
    heard.extend(client.next() else break)
  }

  heard.utf8_lossy()
}

// It fails if the connection is reset.
fn read_to_end(client: net.Conn) -> Text {
  var heard = List<u8>()
  while client.next() is some(bytes) { heard.extend(bytes) }
  heard.utf8_lossy()
}

// It takes 10 KB a second, for longer than a shutdown lasts, and then the rest.
fn read_slowly(client: net.Conn) -> Text {
  var heard = List<u8>()
  for _ in 0..45 {
    if Net.read(client, edit heard, 1_000) is not :ok(_) { panic("the replies ended early") }
    _ = tasks.sleep(100ms)
  }

  "{heard.utf8_lossy()}{read_to_end(client)}"
}

fn check_whole_reply(reply: Str, expected: Str) {
  if reply != expected {
    Log.line("expected just {expected}, and not {reply}")
    panic("a reply was wrong")
  }
}

fn check_reply(reply: Str, expected: Str) {
  if not reply.contains(expected) {
    Log.line("expected {expected} in {reply}")
    panic("a reply was wrong")
  }
}
