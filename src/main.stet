// cattle-trace --listen HOST:PORT --records FILE [--transit FILE]
//
// Traces which cattle shared premises. README.md describes the records and the protocol.

import cli
import cores
import io
import net
import tasks
import server/listener
import ./moves
import ./records
import ./talk
import ./transit

data Options is cli.Cli {
  listen: net.Address,  // where officers connect
  records: cli.File,    // the moves, as CSV with the columns animal, time, from and to
  transit: cli.File?,   // the premises where cattle aren't kept, a name on each line
}

// The exit code is 2 for a bad option, and 1 for any other failure, such as bad records.
fn main() {
  Options { listen: address, records: file, transit: list } = cli.read<Options>("cattle-trace")
  transit_names = if list is some(given) {
    transit.parse(io.read(given.path()))
  } else {
    Set<Text>()
  }

  loaded = records.load(io.read(file.path()), transit_names) catch moves.NotText(_) {
    fail io.Error { path: file.text(), reason: :not_utf8 }
  }

  for name in transit_names {
    if loaded.find_premises(name) is none {
      Log.line("warning: the transit list has {name}, but no move is to or from there")
    }
  }

  cores.each(cores.count(), _ => {
    has_listened = listener.serve(
      address.host,
      address.port,
      talk.options,
      port => Console.line("listening on {address.line_with_port(port)}"),
      connection => talk.handle_connection(edit connection, loaded),
      talk.send_goodbye,
    )
    if not has_listened { tasks.quit(1) }
  })
}
