// The truckpack command. Only this file reads or writes anything.
import cli
import io
import ./truck { Truck }

// Packs a truck's engine log without losing a byte.
data Options { command: Command }

type Command =
  | simulate(rows: Size, Simulation)  // print the log of a made-up drive, at ten rows a second

data Simulation {
  seed: Int = 1,  // which drive
}

Options is cli.Cli { command as "COMMAND" }
Simulation is cli.Cli { seed as "--seed N" }

fn simulate_drive(rows: Size, seed: Int) {
  var rig = Truck.new(seed)
  io.with_stdout(add => {
    add(truck.header)
    for _ in 0..rows { add(rig.next_line()) }
  })
}

fn main() -> u8 {
  options = cli.read<Options>("truckpack") catch e { return cli.report(e) }
  match options.command {
    :simulate(rows, simulation) => simulate_drive(rows, simulation.seed)
  }

  0
}
