// Keeps the server from running far ahead of a caller who reads slowly.
//
// A write that's waiting for her could outlast a shutdown, which would then reset the connection
// and lose her ship. So the server pauses between replies instead, while her socket still has room
// for a farewell, and a shutdown ends the pause.
import net
import serving
import tasks
import server/listener

// After each batch of replies, the server pauses while the caller has more than `max_backlog` still
// to receive. Both are in bytes.
const batch_size = 16 << 10
const max_backlog = 64 << 10

// When a pause has lasted this long, the server answers another batch anyway. So a caller who never
// reads is sent a batch a minute until her socket is full, which took 12 minutes on Linux, at about
// 270 KB. Then a write waits for talk.stet's `write_timeout`, and the listener cuts her off with no
// farewell. That comes to the quarter of an hour in NOTES.md.
const longest_pause = 1m

pub type Pacer { bytes_in_batch: Int = 0 }

pub fn Pacer.new() -> Pacer { Pacer {} }

pub fn Pacer.send(edit self, edit connection: listener.Connection, reply: Str) {
  connection.send(reply)
  @bytes_in_batch += reply.size
  if @bytes_in_batch >= batch_size {
    let_caller_catch_up(edit connection)
    @bytes_in_batch = 0
  }
}

fn let_caller_catch_up(edit connection: listener.Connection) {
  connection.flush()
  socket = connection.socket
  deadline = Clock.monotonic() + longest_pause
  var until_next_look = 1ms
  while Net.unacked_bytes(socket) > max_backlog and Clock.monotonic() < deadline {
    if serving.is_shutting_down() or Net.peek(socket) is :broken { return }
    if tasks.sleep(until_next_look) is not :woke { return }
    until_next_look = min(until_next_look * 2, 250ms)
  }
}
