// The command line. The comments below are the text of --help.
import cli { FileOrDash }

// Packs a truck's engine log without losing a byte. Any file can be - for standard input or output.
pub data Options { command: Command }

pub type Command =
  | pack(log: FileOrDash, packed: FileOrDash, Saving, Removal)  // pack a CSV log
  | unpack(packed: FileOrDash, log: FileOrDash, Saving)  // get the log back
  | show(packed: FileOrDash, Showing)  // print the predictors that were found
  | simulate(rows: Size, Simulation)  // print the log of a made-up drive, at ten rows a second

pub data Saving {
  force: Bool,  // replace the output if it exists
}

pub data Removal {
  remove: Bool,  // delete the log once it's packed
}

pub data Showing {
  switches: Bool,  // print the line at which each stretch starts instead
  columns: Bool,   // print how each column's cells were packed instead
} where not (switches and columns), "--switches and --columns can't be used together"

pub data Simulation {
  seed: Int = 1,  // which drive
}

pub Options is cli.Cli { command as "COMMAND" }
Saving is cli.Cli { force as "-f --force" }
Removal is cli.Cli { remove as "--remove" }
Showing is cli.Cli { switches as "--switches", columns as "--columns" }
Simulation is cli.Cli { seed as "--seed N" }
