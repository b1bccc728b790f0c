// Callers who send odd input or fall behind, and a server that's full or can't start.
import exec
import net
import tasks
import ./caller {
  ask, ask_and_read_to_end, check_reply, check_whole_reply, converse, greeted_client, prompt,
  read_to_end,
}
import ./process { start_server, stop_server }

pub fn check_all(program: Str, port: net.Port) {
  server = start_server(program, port)
  fail_to_start(program, port)
  check_reply(converse(port, "{"x".repeat(10_000_000)}\nadd pod"), "1 part in 1 stage")
  end_without_a_newline(port)
  fall_behind_and_catch_up(port)
  stop_server(server)

  fill_the_server(program, port)
}

// Another server has to be listening on the port.
fn fail_to_start(program: Str, port: net.Port) {
  without_address = exec.run(exec.any_program(program, []), timeout: 10s)
  if without_address.code() != 2 { panic("a server with no address didn't exit with 2") }

  second = exec.run(exec.any_program(program, ["--listen", "127.0.0.1:{port}"]), timeout: 10s)
  if second.code() != 1 { panic("a server on a port that's in use didn't exit with 1") }
}

fn end_without_a_newline(port: net.Port) {
  client = greeted_client(port)
  client.add("add pod\nadd drum".bytes)
  Net.shutdown(client)
  check_whole_reply(read_to_end(client), "1 part in 1 stage, 900 kg.\n{prompt}")
}

// Her commands wait while she isn't reading, and none is lost.
fn fall_behind_and_catch_up(port: net.Port) {
  client = greeted_client(port)
  help = ask(client, "help")
  client.add("{"help\n".repeat(2_000)}quit\n".bytes)
  _ = tasks.sleep(300ms)
  check_whole_reply(read_to_end(client), "{help.repeat(2_000)}Goodbye.\n")
}

// The server sets no limit on callers, so its listener works one out from the limit on open files.
// It gives callers five eighths of those, as measured from 64 files to 512. A toolchain that shares
// them out differently would need another figure here.
const max_files = 128
const room = max_files * 5 / 8

fn fill_the_server(program: Str, port: net.Port) {
  few_files = exec.ResourceLimit { resource: :files, soft: max_files, hard: max_files }
  server = start_server(program, port, [few_files])
  var clients = List<net.Conn>()
  for _ in 0..room {
    client = greeted_client(port)
    check_reply(ask(client, "add pod"), "1 part in 1 stage")
    clients.push(client)
  }

  one_too_many = net.connect("127.0.0.1", port)
  check_whole_reply(read_to_end(one_too_many), "The server is full. Try again later.\n")

  // Each of the others still has her ship, and makes room for a newcomer when she quits.
  for client in clients {
    check_whole_reply(
      ask_and_read_to_end(client, "quit"),
      "To build your ship again: add pod\nGoodbye.\n",
    )
    Net.close(client)
    _ = greeted_client(port)
  }

  stop_server(server)
}
