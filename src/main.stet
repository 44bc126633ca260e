// rack --listen HOST:PORT --rack FILE
//
// Plays a rack of programmable attenuators. README.md describes the protocol and the rack file.

import cli
import net
import settings
import tasks
import server/config
import server/listener
import ./rack { Rack }
import ./rack_file { RackFile }
import ./state { Shared }
import ./talk
import ./timer

data Options is cli.Cli {
  listen: net.Address,  // where scripts connect
  rack: cli.File,       // the JSON file that describes the rack
}

fn load_rack() -> Rack {
  file = settings.load(() => settings.read_json<RackFile>(cli.given<Options>().rack.path()))
  hardware = file.to_layout() catch e { fail config.exit_error(2, "bad rack file: {e.reason}") }
  Rack.new(hardware) catch e {
    fail config.exit_error(2, "bad rack file, even with every relay in: {e.words()}")
  }
}

// The exit code is 2 for a bad option or rack file, and 1 for any other failure.
fn main() {
  address = cli.read<Options>("rack").listen
  with Shared = state.new(load_rack()) {
    has_listened = listener.serve(
      address.host,
      address.port,
      talk.options,
      port => Console.line("listening on {address.line_with_port(port)}"),
      connection => talk.handle_connection(edit connection),
      talk.send_goodbye,
      background: timer.run,
    )
    if not has_listened { tasks.quit(1) }
  }
}
