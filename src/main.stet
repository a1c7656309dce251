// The command line of the Goblin Census Tape Room.
import cli
import io
import ./animation
import ./batch
import ./census
import ./folder
import ./goblin
import ./hardware { Hardware }
import ./ledger { Job, Memory }
import ./listing
import ./machine
import ./record
import ./roll_call

// Sorts a goblin census on four tape drives. ROOM is a folder for the tapes and checkpoints.
type Command =
  | sort(room: cli.File, SortOptions)  // begin a sort, or resume the one in ROOM
  | list(room: cli.File)               // print the sorted census
  | census(CensusOptions)              // print a census, unsorted

// An option that's left out is taken from the room's checkpoint, if it has one.
data SortOptions {
  goblins: Size?,  // how many goblins to make up (default 240, or a million with no animation)
  memory: Memory?,  // how many fit in working memory (default 16, or 2000 with no animation)
  seed: u64?,  // which census to make up (default 1)
  power_cuts: Size = 0,  // let a gremlin throw the switch up to N times
  no_animation: Bool,  // sort at full speed, and print a line for each phase
}

data CensusOptions {
  goblins: Size = 240,  // how many goblins to make up
  seed: u64 = 1,        // which census to make up
}

Command is cli.Cli

SortOptions is cli.Cli {
  goblins as "-n --goblins N",
  memory as "--memory N",
  seed as "--seed N",
  power_cuts as "--power-cuts N"
}

CensusOptions is cli.Cli { goblins as "-n --goblins N", seed as "--seed N" }

const watchable_job = Job { goblins: 240, memory: 16, seed: 1 }
const full_size_job = Job { goblins: 1_000_000, memory: 2000, seed: 1 }

type Refusal = other_job(Job) | unfinished

Refusal is Shown {
  fn text(self) -> LogLine {
    match self {
      :other_job(job) => {
        "this room has another sort: --goblins {job.goblins} --memory {job.memory} --seed {job.seed}"
      }
      :unfinished => "there's no finished sort in this room"
    }
  }
}

// A room that has begun one job is never given another, which would overwrite its tapes.
fn choose_job(options: SortOptions, begun: Job?) -> Job {
  usual = begun else (if options.no_animation { full_size_job } else { watchable_job })
  job = Job {
    goblins: options.goblins else usual.goblins,
    memory: options.memory else usual.memory,
    seed: options.seed else usual.seed,
    own: usual.own,
  }

  if begun is some(other) and other != job { fail Refusal.other_job(other) }
  job
}

fn sort(room: Path, options: SortOptions) {
  locked = folder.lock_to_sort(room)

  // This comes first, so that a room which is refused is left just as it was.
  latest = locked.latest()
  if latest is some(saved) { machine.inspect(saved) }
  job = choose_job(options, latest?.ledger.job)
  with Hardware = locked.open() {
    _ = machine.latest_checkpoint()  // This refuses written tapes that have no checkpoint.
    if options.no_animation {
      batch.sort(job, options.power_cuts, folder.open_tapes_to_sync(room))
    } else {
      animation.sort(job, options.power_cuts)
    }
  }
}

fn print_sorted(room: Path) {
  opened = folder.open_to_read(room) else fail Refusal.unfinished
  with Hardware = take opened {
    saved = machine.latest_checkpoint() else fail Refusal.unfinished
    if saved.ledger.stage is not :finished { fail Refusal.unfinished }
    roll_call.list(saved.ledger)
  }
}

fn print_census(options: CensusOptions) {
  width = record.width_for(options.goblins)
  io.with_stdout(add => {
    add(goblin.heading)
    for done in 0..options.goblins by 1000 {
      var records = List<u8>(), lines = List<u8>()
      census.add_records(
        options.seed,
        u64(done + 1),
        min(1000, options.goblins - done),
        width,
        edit records,
      )
      listing.add_lines(records, width, edit lines)
      add(lines)
    }
  })
}

fn run(command: Command) {
  match command {
    :sort(room, options) => sort(room.path(), options)
    :list(room) => print_sorted(room.path())
    :census(options) => print_census(options)
  }
}

fn main() -> u8 {
  command = cli.read<Command>("tape-room") catch e { return cli.report(e) }
  run(command) catch e { return io.report(1, "tape-room: {e}") }
  0
}
