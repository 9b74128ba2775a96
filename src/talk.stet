// Handles one connection: it reads each line, parses it, and sends the reply.
import net
import tasks
import server/listener
import ./records { Records }
import ./replies
import ./requests

const max_line_size = 512

pub const options: listener.Options = listener.Options {
  shutdown_timeout: 4s,
  files_per_connection: 0,
}

pub fn handle_connection(edit connection: listener.Connection, records: Records) {
  loop {
    connection.mark_idle()  // A shutdown doesn't wait for a connection that is between requests.
    line = connection.read_line(max_line_size)

    // Any other line closes the connection, since the client may be speaking some other protocol.
    reply = answer(line, records) else return connection.send("bye not-a-command\n")
    connection.send(reply)
  }
}

// Returns none if the line isn't a command.
fn answer(line: [u8], records: Records) -> Text? {
  request = try (requests.parse(line, records) catch refusal { return "refused {refusal.word}\n" })
  match request {
    :records => replies.summary(records)
    :history(animal) => replies.history(animal, records)
  }
}

// The listener calls this whenever a connection ends, unless handle_connection returned normally.
pub fn send_goodbye(socket: net.Conn, reason: listener.EndReason) {
  match reason {
    :full => _ = Net.write(socket, "bye full\n")
    :draining => _ = Net.write(socket, "bye shutting-down\n")
    :idle => _ = Net.write(socket, "bye idle\n")
    :too_long => _ = Net.write(socket, "bye line-too-long\n")

    // These may come partway through a line, so nothing more is sent.
    :stopped(_) | :closed | :aborted => {}
  }
}
