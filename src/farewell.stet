// Ends a connection without losing the designer's ship, in a shutdown or after an hour of silence.
//
// The farewell is sent in two halves, since neither sender can do the other's job. Only the
// connection's own task has the notebook, so it gives the ship back before it fails. The listener
// then calls `send_goodbye` with just the socket. It does that even for a caller who never had a
// notebook, because the server was full or already stopping.
import net
import serving
import server/listener
import ./notebook { Notebook }

// In a shutdown the listener still hands over all that has arrived, which may take longer to
// answer than the shutdown lasts.
pub fn give_up_if_stopping() {
  // listener.is_draining would only say so after dozens of busy callers had had another turn.
  if serving.is_shutting_down() { fail listener.EndReason.draining }
}

// The first half. It begins with a newline, since she's at a prompt or partway through a line.
pub fn give_ship_back(edit connection: listener.Connection, notebook: Notebook) {
  connection.send("\n{notebook.keepsake()}")
  connection.flush()
  connection.mark_idle()  // Failing in the middle of a reply would reset the connection.
}

// The second half, which says why. The listener calls it for each connection that `quit` didn't
// end.
pub fn send_goodbye(socket: net.Conn, reason: listener.EndReason) {
  match reason {
    :full => _ = Net.write(socket, "The server is full. Try again later.\n")
    :draining => _ = Net.write(socket, "The server is shutting down.\n")
    :idle => _ = Net.write(socket, "Nothing was typed for an hour, so the server is hanging up.\n")
    :too_long | :stopped(_) | :closed | :aborted => {}
  }
}
