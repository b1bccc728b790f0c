// Shutdowns, which have to give each caller her ship back.
import exec
import net
import tasks
import ./caller {
  ask, check_reply, check_whole_reply, greeted_client, prompt, read_slowly, read_to_end,
  read_to_prompt,
}
import ./process { start_server, stop_server }
import ./timings { slowest_ship }

pub fn check_all(program: Str, port: net.Port) {
  stop_with_ctrl_c(start_server(program, port), port)
  stop_in_the_middle_of_a_long_line(start_server(program, port), port)
  for backlog in backlogs {
    stop_with_backlog(start_server(program, port), port, backlog)
  }
}

fn stop_with_ctrl_c(server: exec.Child, port: net.Port) {
  (flying, silent) = (greeted_client(port), greeted_client(port))
  check_reply(ask(flying, "add heron barrel pod"), "3 parts in 1 stage")
  check_reply(ask(flying, "mission pip, liftoff"), "liftoff: Stage 1 burned")
  stop_server(server, :int)
  check_whole_reply(read_to_end(flying), farewell("heron barrel pod"))
  check_whole_reply(read_to_end(silent), "\nThe server is shutting down.\n")
}

fn stop_in_the_middle_of_a_long_line(server: exec.Child, port: net.Port) {
  client = greeted_client(port)
  client.add("add heron barrel pod\n{"x".repeat(5_000)}".bytes)
  check_reply(read_to_prompt(client), "3 parts in 1 stage")
  stop_server(server)
  check_whole_reply(read_to_end(client), farewell("heron barrel pod"))
}

// Each caller sends rounds of `command`, an edit, `command` and the edit's undoing, in one write.
// The server is told to stop after `head_start`.
data Backlog {
  command: Text,
  rounds: Int,
  callers: Int = 1,
  reads_slowly: Bool = false,
  head_start: Duration = 200ms,
}

// In each of these, something takes longer than a shutdown has, or is more than a socket holds.
const backlogs: List<Backlog> = [
  Backlog { command: "plan luma", rounds: 300 },
  Backlog { command: "plan luma", rounds: 300, head_start: 1ms },
  Backlog { command: "plan luma", rounds: 300_000 },
  Backlog { command: "plan luma", rounds: 300, callers: 500 },
  Backlog { command: "help", rounds: 1_000_000 },
  Backlog { command: "help", rounds: 1_000, reads_slowly: true },
  Backlog { command: "show", rounds: 1_000, reads_slowly: true },
]

// Each caller has to get whole replies to her first commands, and then the ship as those left it.
fn stop_with_backlog(server: exec.Child, port: net.Port, backlog: Backlog) {
  clients = tasks.map_index(backlog.callers, _ => client_with_slowest_ship(port))
  round: List<Text> = [backlog.command, "remove 199", backlog.command, "add wren"]
  replies = round.map(line => ask(clients[0], line))
  lines = "{round.join("\n")}\n".repeat(backlog.rounds)
  (transcripts, _, _) = tasks.all(
    () => tasks.map(clients, client => {
      if backlog.reads_slowly { read_slowly(client) } else { read_to_end(client) }
    }),
    () => tasks.map(clients, client => client.add(lines.bytes)),
    () => {
      _ = tasks.sleep(backlog.head_start)
      stop_server(server)
    },
  )

  for heard in transcripts {
    made = heard.count(prompt)
    answered = replies.join("").repeat(made / 4) + replies[..made % 4].join("")
    ship: Text = if made % 4 >= 2 { slowest_ship().trim_suffix(" wren") } else { slowest_ship() }
    check_whole_reply(heard, "{answered}{farewell(ship)}")
  }
}

fn client_with_slowest_ship(port: net.Port) -> net.Conn {
  client = greeted_client(port)
  check_reply(ask(client, "add {slowest_ship()}"), "199 parts in 12 stages, 5,862,380 kg.")
  client
}

fn farewell(ship: Str) -> Text {
  "\nTo build your ship again: add {ship}\nThe server is shutting down.\n"
}
