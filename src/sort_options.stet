// The options of `sort`. The comments on their fields are its `--help`.
import cli
import ./ledger { Memory }
import ./own_goblin { Column }

// An option that's left out is taken from the room's job, if it has one.
pub data SortOptions {
  goblins: Size?,  // how many goblins to make up (default 240, or a million with no animation)
  memory: Memory?,  // how many fit in working memory (default 16, or 2000 with no animation)
  seed: u64?,  // which census to make up (default 1)
  census: cli.File?,  // sort the goblins in this file, which has the form that `census` prints
  order: Column?,  // sort the file by this column first (default name)
  output: cli.File?,  // once the sort has finished, save what `list` prints in this file
  power_cuts: Size = 0,  // let a gremlin throw the switch up to N times
  no_animation: Bool,  // sort at full speed, and print a line for each phase
}
  where census is none or (goblins is none and seed is none),
    "--census can't be used with --goblins or --seed",
    order is none or census is not none, "--by needs --census"

pub SortOptions is cli.Cli {
  goblins as "-n --goblins N",
  memory as "--memory N",
  seed as "--seed N",
  census as "--census FILE",
  order as "--by COLUMN",
  output as "--output FILE",
  power_cuts as "--power-cuts N"
}
