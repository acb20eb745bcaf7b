// EDITORS=NAME:TOKEN,… ghazal-desk --listen HOST:PORT --meters FILE [--data DIR]
//
// Checks ghazals line by line, before an editor reads them. README.md has the protocol.
import cli
import io
import net
import system
import tasks
import server/config
import server/listener
import server/saved_state
import ./connection_limits
import ./editor { Editor }
import ./filing
import ./inbox { database }
import ./meter_table
import ./meters { Meter }
import ./talk

data Options is cli.Cli {
  listen: net.Address,  // where poets connect
  meters: cli.File,     // the editor's table of meters
  data: cli.File?,      // the folder that holds the accepted poems (data by default)
}

fn load_meters(file: cli.File) -> List<Meter> {
  meter_table.parse(io.read_text(file.path())) catch meter_table.BadTable(bad) {
    fail config.exit_error(2, "{file}, line {bad.line_number}: {bad.problem.message}")
  }
}

fn run_listener(address: net.Address, meters: Frozen<List<Meter>>, editors: config.Tokens) {
  // A connection only reaches the saved poems by submitting one, by its key, or as an editor.
  claim never uses saved_state.Store except [filing.submit, talk.run_with_key, Editor.run]

  has_listened = listener.serve(
    address.host,
    address.port,
    connection_limits.options_for(meters.value),
    port => Console.line("listening on {address.line_with_port(port)}"),
    connection => talk.handle_connection(edit connection, meters, editors),
    talk.send_goodbye,
  )
  if not has_listened { tasks.quit(1) }
}

// The exit code is 2 for a bad option or a bad table, 3 if the data is in use, 4 if it's damaged,
// and 1 for any other failure.
fn main() {
  system.private_file_modes()  // so that this machine's other users can't read what it saves
  options = cli.read<Options>("ghazal-desk")
  meters = Frozen.of(load_meters(options.meters))
  editors = config.tokens_from_env("EDITORS")
  data: Path = options.data?.path() else "data"
  with saved_state.Store = database.open_in(data, saved_state.Options {}) {
    database.upkeep().run(() => run_listener(options.listen, meters, editors))
  }
}
