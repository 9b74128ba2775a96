// Handles one connection. It carries out each command as it arrives, and in between it streams
// the traces that are running.
import net
import tasks
import server/listener
import ./records { Records }
import ./room
import ./session { Session }
import ./yielding { Canceled }

const max_line_size = 512
const idle_timeout_with_traces = 1h  // An officer may study one circle before asking for more.
const never_woken = tasks.Notify.new()

pub const options: listener.Options = listener.Options {
  shutdown_timeout: 4s,
  files_per_connection: 0,
  limits: tasks.Limits { cpu: :per_slice(10s), memory: room.max_memory },
}

pub fn handle_connection(edit connection: listener.Connection, records: Records) {
  var session = Session(records)
  loop {
    connection.mark_idle()  // Only whole lines have been sent, so a shutdown may end it here.
    session.send_list(lines => {
      _ = tasks.yield_now()
      connection.send(lines)
    }) catch Canceled(_) {
      fail listener.EndReason.draining
    }

    if session.has_work() and (not has_line_arrived(edit connection) or session.owes_list()) {
      if listener.is_draining() { fail listener.EndReason.draining }
      connection.flush()
      connection.send(session.take_turn() catch Canceled(_) { fail listener.EndReason.draining })

      continue
    }

    connection.idle_timeout = if session.has_traces() {
      idle_timeout_with_traces
    } else {
      options.idle_timeout
    }

    line = connection.read_line(max_line_size) catch :closed {
      // What's left isn't carried out, since `stop t cow1` may be the start of `stop t cow12`.
      word = if connection.buffered_size() > 0 { "unfinished-line" } else { "closed" }
      return connection.send("bye {word}\n")
    }

    reply = session.answer(line) else return connection.send("bye not-a-command\n")
    connection.send(reply)
  }
}

// Doesn't wait. A client that has closed its sending side still gets the rest of its traces.
fn has_line_arrived(edit connection: listener.Connection) -> Bool {
  _ = tasks.yield_now()
  _ = connection.wait_for(never_woken, 0s, () => false)

  // A line that's too long counts, but the longest may still be waiting for the LF after its CR.
  connection.buffered().has('\n') or connection.buffered_size() > max_line_size + "\r".size
}

// The listener calls this whenever a connection ends, unless handle_connection returned normally.
pub fn send_goodbye(socket: net.Conn, reason: listener.EndReason) {
  match reason {
    :full => _ = Net.write(socket, "bye full\n")
    :draining => _ = Net.write(socket, "bye shutting-down\n")
    :idle => _ = Net.write(socket, "bye idle\n")
    :too_long => _ = Net.write(socket, "bye line-too-long\n")
    :closed => _ = Net.write(socket, "bye closed\n")

    // These may come partway through a line, so nothing more is sent.
    :stopped(_) | :aborted => {}
  }
}
