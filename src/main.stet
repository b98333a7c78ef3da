// Reads the command line, and runs the server or one of its clients. README.md says how to use it.
import cli
import io
import net
import serving
import system
import server/saved_state
import ./frames { GateId }
import ./ledger { Allowance }
import ./office
import ./server
import ./state { database }

// Sends lists of ear tags to sorting gates, within a radio's hourly airtime allowance.
data Options {
  port: net.Port = 1700,  // the server's UDP port, on this machine
  command: Command,
}

Options is cli.Cli { command as "COMMAND" }

type Command =
  | serve(Serve)  // run the server
  | send(gate: GateId, file: cli.File)  // give a gate a new list, with one tag on each line
  | status  // show the airtime spent, and when each list should be complete

data Serve {
  allowance: Duration = 36s,  // how long the radio may transmit in any hour
  data: cli.File?,            // the folder to save in (data by default)
} where Allowance.of(allowance.ms()) is not none, "--allowance has to be from 3s to 1h"

fn serve(port: net.Port, folder: Path, allowance: Allowance) -> u8 {
  system.private_file_modes()
  _serving = serving.begin()
  with saved_state.Store = database.open_in(folder) {
    was_told_to_stop = database.upkeep().run(() => server.run(port, allowance))
    if was_told_to_stop { 0 } else { io.report(1, "the socket failed") }
  }
}

fn main() -> u8 {
  Options { port, command } = cli.read<Options>("paddock") catch e { return cli.report(e) }
  match command {
    :serve(options) => serve(port, options.data?.path() else "data", options.allowance.ms())
    :send(gate, file) => {
      office.send_list(port, gate, file.path())
      0
    }
    :status => {
      office.print_status(port)
      0
    }
  }
}
