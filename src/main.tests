// These tests run the real main on a simulated network and clock.
import server/scenarios { checkpoint, send_sigterm, wait, write_bytes }
import ./reference

with scenarios

fn with_server(scenario: fn()) {
  scenarios.run(main, settings: ["--listen", "127.0.0.1:8090"], scenario)
}

// Sends text on the named connection, which stays open, and returns what arrives within a second.
fn send(connection: Str, text: Str) -> Text {
  write_bytes(connection, text, 1s).bytes().utf8_lossy()
}

fn receive(connection: Str) -> Text { send(connection, "") }

fn connect(connection: Str) {
  expect receive(connection) == "{reference.greeting}\nworkshop> "
}

test "each reply ends with a prompt, and quit hangs up" {
  with_server(() => {
    connect("ada")
    expect send("ada", "  CATALOG \r\n") == "{reference.catalog_page()}\nworkshop> "
    expect send("ada", "\n") == "workshop> "

    reply = write_bytes("ada", "quit\nhelp\n", 1s)
    expect reply.bytes() == "Goodbye.\n"
    expect reply.is_closed()
  })
}

test "a bad line is refused, and the connection stays open" {
  with_server(() => {
    connect("ada")
    for (line, explanation) in [
      ("warp 9", "there's no command called 'warp'. Try 'help'."),
      ("help me", "write that as 'help'."),
      ("\u{1b}[A", "use only plain letters, digits and spaces."),
      ("fusée", "use only plain letters, digits and spaces."),
    ] {
      expect send("ada", "{line}\n") == "Refused: {explanation}\nworkshop> "
    }

    expect send("ada", "{" ".repeat(4_096)}\n") == "workshop> "
    expect send("ada", "{" ".repeat(4_097)}\n")
      == "Refused: a line can have 4,096 characters at most.\nworkshop> "
    expect send("ada", "help\n") == "{reference.help_page()}\nworkshop> "
  })
}

test "a line that's refused leaves a mission as it was" {
  with_server(() => {
    connect("ada")
    _ = send("ada", "add heron barrel separator finch drum pod\nmission pip\nliftoff\n")
    before = send("ada", "debrief\n")
    expect before.contains("12,000 burned")
    for line in ["dorp", "drop 1", "drop\u{7}", "{" ".repeat(4_097)}drop", "add drum", "burn"] {
      expect send("ada", "{line}\n").starts_with("Refused: ")
      expect send("ada", "debrief\n") == before
    }
  })
}

test "a list gets one prompt, and one that's refused leaves the connection open" {
  with_server(() => {
    connect("ada")
    expect send("ada", "quit, drop\n").lines() == [
      "Refused: commas can only join a mission's steps, as in 'drop, burn'.",
      "That was step 1 of 2, so none of the steps was made.",
      "workshop> ",
    ]

    _ = send("ada", "add wren separator pod\n")
    expect send("ada", "mission pip, drop, drop\n").lines() == [
      "Refused: the crew needs a cabin on the ship that you fly.",
      "That was step 3 of 3, so none of the steps was made.",
      "workshop> ",
    ]
    expect send("ada", "mission pip, drop\r\n").lines() == [
      "mission pip: Mission to Pip. The round trip takes 14,200 m/s.",
      "drop: Dropped stage 1. The ship is now 900 kg, with stage 2 lowest.",
      "mission> ",
    ]
  })
}

test "a list that's too long, or isn't plain text, is refused like any other line" {
  with_server(() => {
    connect("ada")
    expect send("ada", "{"drop,".repeat(819)}xx\n")
      == "Refused: a line can have 4,096 characters at most.\nworkshop> "
    expect send("ada", "brun, fusée\n")
      == "Refused: use only plain letters, digits and spaces.\nworkshop> "
    expect send("ada", "{",".repeat(4_096)}\n")
      .ends_with("\nThat was step 1 of 4097, so none of the steps was made.\nworkshop> ")
  })
}

test "a designer may think for up to an hour" {
  with_server(() => {
    connect("ada")
    wait(59m)
    expect send("ada", "add heron pod\n") == "2 parts in 1 stage, 2,700 kg.\nworkshop> "
    wait(61m)
    expect receive("ada").lines() == [
      "",
      "To build your ship again: add heron pod",
      "Nothing was typed for an hour, so the server is hanging up.",
    ]
  })
}

test "a shutdown doesn't wait for an idle designer" {
  with_server(() => {
    connect("ada")
    _ = send("ada", "add pod\nmission pip\n")
    since = checkpoint()
    send_sigterm()
    expect since.exit_codes() == [0]
    expect checkpoint().at - since.at < 1000
    expect receive("ada") == "\nTo build your ship again: add pod\nThe server is shutting down.\n"
  })
}

test "a shutdown in the middle of a line that's too long still gives the ship back" {
  with_server(() => {
    connect("ada")
    _ = send("ada", "add heron barrel pod\n{"x".repeat(5_000)}")
    send_sigterm()
    reply = write_bytes("ada", "", 1s)
    expect reply.bytes()
      == "\nTo build your ship again: add heron barrel pod\nThe server is shutting down.\n"
    expect reply.is_closed()
  })
}

// These are around the limit on a line, around twice that, and more than a read takes at once.
fn each_line_size() -> Int {
  each(4_095, 4_096, 4_097, 4_098, 8_192, 8_193, 8_194, 200_000)
}

test "a line of any length gets one reply, and the next line is read whole" {
  (size, ending) = (each_line_size(), each("\n", "\r\n"))
  reply: Str = if size > 4_096 {
    "Refused: a line can have 4,096 characters at most.\n"
  } else {
    ""
  }

  with_server(() => {
    connect("ada")
    expect send("ada", "{" ".repeat(size)}{ending}add pod\n")
      == "{reply}workshop> 1 part in 1 stage, 900 kg.\nworkshop> "
  })
}

test "whatever a designer is in the middle of typing, she's given her ship before a hang-up" {
  (first_piece, second_piece) = (each_line_size(), each("", "\r", "more"))
  is_shutdown = each(true, false)
  with_server(() => {
    connect("ada")
    _ = send("ada", "add pod\n{"x".repeat(first_piece)}")
    expect send("ada", second_piece) == ""
    goodbye = if is_shutdown {
      send_sigterm()
      "The server is shutting down."
    } else {
      wait(61m, jumps: 2)
      "Nothing was typed for an hour, so the server is hanging up."
    }

    reply = write_bytes("ada", "", 1s)
    expect reply.bytes() == "\nTo build your ship again: add pod\n{goodbye}\n"
    expect reply.is_closed()
  })
}

// It's main's server with room for two. test/connections.stet fills the real one.
fn small_server() -> u8 {
  options = listener.Options { ..talk.options, max_connections: 2 }
  has_listened = listener.serve(
    "127.0.0.1",
    scenarios.port,
    options,
    _ => {},
    connection => talk.handle_connection(edit connection),
    farewell.send_goodbye,
  )
  if has_listened { 0 } else { 1 }
}

test "a caller who finds the server full is told so, and the others keep their ships" {
  scenarios.run(small_server, () => {
    for name in ["ada", "bea"] {
      connect(name)
      _ = send(name, "add pod\n")
    }

    reply = write_bytes("cleo", "", 1s)
    expect reply.bytes() == "The server is full. Try again later.\n"
    expect reply.is_closed()

    expect send("ada", "quit\n") == "To build your ship again: add pod\nGoodbye.\n"
    connect("dora")
    expect send("bea", "show\n").contains("To build it again: add pod\n")
  })
}

test "designers who type at the same time each have a notebook of their own" {
  with_server(() => {
    cabins = ["pod", "capsule", "habitat"]
    replies = simulate(only: [], () => tasks.map(cabins, cabin => {
      connect(cabin)
      send(cabin, "add {cabin}\nmission pip\n")
    }))

    for index, mass in ["900", "4,000", "12,000"] {
      expect replies[index].starts_with("1 part in 1 stage, {mass} kg.\nworkshop> Mission to Pip.")
      expect replies[index].ends_with("\nmission> ")
    }

    connect("newcomer")
    expect send("newcomer", "show\n").starts_with("The workshop is empty.")
  })
}
