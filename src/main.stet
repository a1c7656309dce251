// The command line of the Goblin Census Tape Room.
import cli
import io
import ./goblin

// Sorts a goblin census on four tape drives.
type Command =
  | census(CensusOptions)  // print a census, unsorted

data CensusOptions {
  goblins: Size = 240,  // how many goblins to make up
  seed: u64 = 1,        // which census to make up
}

Command is cli.Cli
CensusOptions is cli.Cli { goblins as "-n --goblins N", seed as "--seed N" }

fn print_census(options: CensusOptions) {
  io.with_stdout(add => {
    add(goblin.heading)
    for number in 1..=options.goblins { add(goblin.made_up(options.seed, u64(number)).line()) }
  })
}

fn run(command: Command) {
  match command {
    :census(options) => print_census(options)
  }
}

fn main() -> u8 {
  command = cli.read<Command>("tape-room") catch e { return cli.report(e) }
  run(command) catch e { return io.report(1, "tape-room: {e}") }
  0
}
