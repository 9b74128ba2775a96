// cattle-trace --listen HOST:PORT --records FILE
//
// Traces which cattle shared premises. README.md describes the records and the protocol.

import cli
import cores
import io
import net
import tasks
import server/listener
import ./records
import ./talk

data Options is cli.Cli {
  listen: net.Address,  // where officers connect
  records: cli.File,    // the moves, as CSV with the columns animal, time, from and to
}

// The exit code is 2 for a bad option, and 1 for any other failure, such as bad records.
fn main() {
  Options { listen: address, records: file } = cli.read<Options>("cattle-trace")
  loaded = records.load(io.read_text(file.path()))
  cores.each(cores.count(), _ => {
    has_listened = listener.serve(
      address.host,
      address.port,
      talk.options,
      port => Console.line("listening on {address.line_with_port(port)}"),
      connection => talk.handle_connection(edit connection, loaded),
      talk.send_goodbye,
    )
    if not has_listened { tasks.quit(1) }
  })
}
