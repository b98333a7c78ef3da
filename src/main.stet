// Reads the command line, and runs the server or one of its clients. README.md says how to use it.
import cli
import io
import net
import serving
import system
import server/saved_state
import ./frames { GateId }
import ./gateway
import ./ledger { Allowance }
import ./office
import ./server
import ./state { database }
import ./yards { Kilometres, Yard }

// Sends lists of ear tags to sorting gates, within a radio's hourly airtime allowance.
data Options {
  port: net.Port = 1700,  // the server's UDP port, on this machine
  command: Command,
}

Options is cli.Cli { command as "COMMAND" }

type Command =
  | serve(Serve)  // run the server
  | send(gate: GateId, file: cli.File)  // give a gate a new list, with one tag on each line
  | retire(gate: GateId)  // forget a gate that's no longer in use, and its list
  | status  // show the airtime spent, and when each list should be complete
  | gateway(Simulation)  // simulate the gateway and its gates

data Serve {
  allowance: Duration = 36s,  // how long the radio may transmit in any hour
  data: cli.File?,            // the folder to save in (data by default)
} where Allowance.of(allowance.ms()) is not none, "--allowance has to be from 3s to 1h"

data Simulation {
  gates: List<(GateId, Kilometres)>,  // a gate, and how far away it is
  out: cli.File?,                     // a folder to write each gate's finished list in
  seed: u32 = 1,                      // decides which frames are lost
}
  where gates.size > 0 and Set.of(gates.map(gate => gate.0)).size == gates.size,
    "give each gate once, as in --gate 1=2.5"

Simulation is cli.Cli { gates as "--gate ID=KM" }

fn serve(port: net.Port, folder: Path, allowance: Allowance) -> u8 {
  system.private_file_modes()
  _serving = serving.begin()
  with saved_state.Store = database.open_in(folder) {
    was_told_to_stop = database.upkeep().run(() => server.run(port, allowance))
    if was_told_to_stop { 0 } else { io.report(1, "the socket failed") }
  }
}

fn main() -> u8 {
  Options { port, command } = cli.read<Options>("paddock") catch e { return cli.report(e) }
  match command {
    :serve(options) => serve(port, options.data?.path() else "data", options.allowance.ms())
    :send(gate, file) => {
      office.send_list(port, gate, file.path())
      0
    }
    :retire(gate) => {
      office.retire(port, gate)
      0
    }
    :gateway(Simulation { gates, out, seed }) => {
      gateway.run(port, gates.map(((id, distance)) => Yard(id, distance, seed)), out?.path())
      0
    }
    :status => {
      office.print_status(port)
      0
    }
  }
}
