// The truckpack command. Only this file reads or writes anything.
import cli { FileOrDash }
import io
import ./file_format { Refusal }
import ./packer
import ./report
import ./truck { Truck }

// Packs a truck's engine log without losing a byte. Any file can be - for standard input or output.
data Options { command: Command }

type Command =
  | pack(log: FileOrDash, packed: FileOrDash, Saving)  // pack a CSV log
  | unpack(packed: FileOrDash, log: FileOrDash, Saving)  // get the log back
  | show(packed: FileOrDash, Showing)  // print the predictors that were found
  | simulate(rows: Size, Simulation)  // print the log of a made-up drive, at ten rows a second

data Saving {
  force: Bool,  // replace the output if it exists
}

data Showing {
  switches: Bool,  // print the line at which each stretch starts instead
}

data Simulation {
  seed: Int = 1,  // which drive
}

Options is cli.Cli { command as "COMMAND" }
Saving is cli.Cli { force as "-f --force" }
Showing is cli.Cli { switches as "--switches" }
Simulation is cli.Cli { seed as "--seed N" }

table BadOutput | message: LogLine {
  is_input      | "the output is the same file as the input"
  exists        | "the output already exists; add --force to replace it"
}

// Two swapped arguments would otherwise replace a log.
fn check_output(input: FileOrDash, output: FileOrDash, saving: Saving) {
  to = output.path() else return
  if input.path() is some(from) and io.is_same_file(from, to) { fail BadOutput.is_input }
  if not saving.force and io.stat(to)?.kind == :file { fail BadOutput.exists }
}

fn read_all(file: FileOrDash) -> List<u8> { io.reader_or_stdin(file.path()).read_all() }

fn pack_log(input: FileOrDash, output: FileOrDash, saving: Saving) {
  check_output(input, output, saving)
  log = read_all(input)
  file = packer.pack(log)
  io.save_or_print(output.path(), add => add(file))
  io.print_error("packed {log.size.with_commas()} bytes into {file.size.with_commas()}")
}

fn unpack_log(input: FileOrDash, output: FileOrDash, saving: Saving) {
  check_output(input, output, saving)
  file = read_all(input)
  io.save_or_print(output.path(), add => packer.unpack(file, add))
}

fn show_packed(input: FileOrDash, showing: Showing) {
  packed = file_format.decode(read_all(input))
  text = if showing.switches { report.switches(packed) } else { report.predictors(packed) }
  io.with_stdout(add => add(text))
}

fn simulate_drive(rows: Size, seed: Int) {
  var rig = Truck.new(seed)
  io.with_stdout(add => {
    add(truck.header)
    for _ in 0..rows { add(rig.next_line()) }
  })
}

fn run(command: Command) {
  match command {
    :pack(log, packed, saving) => pack_log(log, packed, saving)
    :unpack(packed, log, saving) => unpack_log(packed, log, saving)
    :show(packed, showing) => show_packed(packed, showing)
    :simulate(rows, simulation) => simulate_drive(rows, simulation.seed)
  }
}

fn main() -> u8 {
  options = cli.read<Options>("truckpack") catch e { return cli.report(e) }
  run(options.command) catch e {
    return match e {
      Refusal(refusal) => io.report(1, "truckpack: can't read the input: {refusal.message}")
      BadOutput(problem) => io.report(2, "truckpack: {problem.message}")
      io.Error(error) => io.report(2, "truckpack: {error}")
    }
  }

  0
}
