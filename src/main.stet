// The command line of the Goblin Census Tape Room.
import cli
import io
import ./animation
import ./batch
import ./cards
import ./census
import ./census_file { CensusFile }
import ./folder
import ./goblin
import ./hardware { Hardware }
import ./ledger { Job, Memory, OwnCensus }
import ./listing
import ./output
import ./own_goblin { Column }
import ./record
import ./sorted_list
import ./source { Given, Source }

// Sorts a goblin census on four tape drives. ROOM is a folder for the tapes and checkpoints.
type Command =
  | sort(room: cli.File, SortOptions)  // begin a sort, or resume the one in ROOM
  | list(room: cli.File)               // print the sorted census
  | census(CensusOptions)              // print a census, unsorted

// An option that's left out is taken from the room's job, if it has one.
data SortOptions {
  goblins: Size?,  // how many goblins to make up (default 240, or a million with no animation)
  memory: Memory?,  // how many fit in working memory (default 16, or 2000 with no animation)
  seed: u64?,  // which census to make up (default 1)
  census: cli.File?,  // sort the goblins in this file, which has the form that `census` prints
  order: Column?,  // sort the file by this column first (default name)
  output: cli.File?,  // once the sort has finished, save what `list` prints in this file
  power_cuts: Size = 0,  // let a gremlin throw the switch up to N times
  no_animation: Bool,  // sort at full speed, and print a line for each phase
}
  where census is none or (goblins is none and seed is none),
    "--census can't be used with --goblins or --seed",
    order is none or census is not none, "--by needs --census"

data CensusOptions {
  goblins: Size = 240,  // how many goblins to make up
  seed: u64 = 1,        // which census to make up
}

Command is cli.Cli

SortOptions is cli.Cli {
  goblins as "-n --goblins N",
  memory as "--memory N",
  seed as "--seed N",
  census as "--census FILE",
  order as "--by COLUMN",
  output as "--output FILE",
  power_cuts as "--power-cuts N"
}

CensusOptions is cli.Cli { goblins as "-n --goblins N", seed as "--seed N" }

const watchable_job = Job { goblins: 240, memory: 16, seed: 1 }
const full_size_job = Job { goblins: 1_000_000, memory: 2000, seed: 1 }

type Refusal = other_job(Job) | unfinished

Refusal is Shown {
  fn text(self) -> LogLine {
    match self {
      :other_job(job) if job.own is some(own) => {
        "this room has another sort: a file's, with --by {own.order} --memory {job.memory}"
      }
      :other_job(job) => {
        "this room has another sort: --goblins {job.goblins} --memory {job.memory} --seed {job.seed}"
      }
      :unfinished => "there's no finished sort in this room"
    }
  }
}

// A room that has begun one job is never given another, which would overwrite its tapes.
fn choose_job(options: SortOptions, file: CensusFile?, begun: Job?) -> Job {
  claim if succeeds and begun is some(other) { result == other }

  // A file is only sorted in a room that's for those very bytes, and never as made-up goblins.
  claim if succeeds and file is some(given) { result.own?.contents == given.contents }

  usual = begun else (if options.no_animation { full_size_job } else { watchable_job })
  own: OwnCensus? = if file is some(given) {
    OwnCensus { contents: given.contents, order: options.order else usual.own?.order else :name }
  } else if options.goblins is none and options.seed is none {
    usual.own
  } else {
    none
  }

  job = Job {
    goblins: file?.goblins else options.goblins else usual.goblins,
    memory: options.memory else usual.memory,
    seed: options.seed else usual.seed,
    own,
  }

  if begun is some(other) and other != job { fail Refusal.other_job(other) }
  job
}

fn sort(room: Path, options: SortOptions) {
  // These checks come first, so that a refusal leaves the room just as it was.
  file = if options.census is some(path) { census_file.open(path.path()) } else { none }
  choice = options.output.map(name => output.choose(name.path(), room, file?.stat))
  (lock, unopened) = folder.lock_to_sort(room)
  destination = choice.map(chosen => chosen.for_room(lock))
  if file is some(given) { unopened.refuse_own_file(given.stat) }
  latest = unopened.latest()
  if latest is some(saved) { cards.inspect(saved) }
  job = choose_job(options, file, unopened.job())
  if file is none and job.own is not none {
    saved = latest else fail source.NeedsFile {}
    if saved.ledger.needs_file() { fail source.NeedsFile {} }
    if destination is some(chosen) { chosen.refuse_possible_census(saved.ledger) }
  }

  with Hardware = unopened.open(), Source = Given { file } {
    _ = cards.latest_checkpoint()  // This refuses written tapes that have no checkpoint.
    if options.no_animation {
      batch.sort(job, options.power_cuts, folder.open_tapes_to_sync(room), destination)
    } else {
      animation.sort(job, options.power_cuts, destination)
    }
  }
}

fn print_sorted(room: Path) {
  lock = folder.lock_to_read(room) else fail Refusal.unfinished
  with Hardware = lock.open_to_read() {
    saved = cards.latest_checkpoint() else fail Refusal.unfinished
    if saved.ledger.stage is not :finished { fail Refusal.unfinished }
    sorted_list.print(saved.ledger)
  }
}

fn print_census(options: CensusOptions) {
  width = record.width_for(options.goblins)
  io.with_stdout(add => {
    add(goblin.heading)
    for done in 0..options.goblins by 1000 {
      var records = List<u8>(), lines = List<u8>()
      census.add_records(
        options.seed,
        u64(done + 1),
        min(1000, options.goblins - done),
        width,
        edit records,
      )
      listing.add_lines(records, width, edit lines)
      add(lines)
    }
  })
}

fn run(command: Command) {
  match command {
    :sort(room, options) => sort(room.path(), options)
    :list(room) => print_sorted(room.path())
    :census(options) => print_census(options)
  }
}

fn main() -> u8 {
  command = cli.read<Command>("tape-room") catch e { return cli.report(e) }
  run(command) catch e { return io.report(1, "tape-room: {e}") }
  0
}
