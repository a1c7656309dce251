// The command line of the Goblin Census Tape Room.
import cli
import io
import ./admission
import ./animation
import ./batch
import ./cards
import ./census
import ./census_file
import ./folder
import ./goblin
import ./hardware { Hardware }
import ./listing
import ./output
import ./record
import ./sort_options { SortOptions }
import ./sorted_list
import ./source { Given, Source }

// Sorts a goblin census on four tape drives. ROOM is a folder for the tapes and checkpoints.
type Command =
  | sort(room: cli.File, SortOptions)  // begin a sort, or resume the one in ROOM
  | list(room: cli.File)               // print the sorted census
  | census(CensusOptions)              // print a census, unsorted

data CensusOptions {
  goblins: Size = 240,  // how many goblins to make up
  seed: u64 = 1,        // which census to make up
}

Command is cli.Cli

CensusOptions is cli.Cli { goblins as "-n --goblins N", seed as "--seed N" }

type Unfinished {}

Unfinished is Shown {
  fn text(self) -> LogLine { "there's no finished sort in this room" }
}

// A room is opened in three stages, so that a refusal changes as little as it can.
fn sort(room: Path, options: SortOptions) {
  // 1. The user's files are checked before the room's folder is made.
  file = if options.census is some(path) { census_file.open(path.path()) } else { none }
  choice = options.output.map(name => output.choose(name.path(), room, file?.stat))

  // 2. The room is locked, and the sort is checked against it, before any of its files is touched.
  (lock, unopened) = folder.lock_to_sort(room)
  destination = choice.map(chosen => chosen.for_room(lock))
  job = admission.admit(unopened, options, file, destination)
  has_checkpoint = unopened.latest is not none

  // 3. Its files are made and opened. One that can't be is reported before a lost checkpoint is.
  with Hardware = unopened.open(), Source = Given { file } {
    if not has_checkpoint { cards.refuse_written_tapes() }
    if options.no_animation {
      batch.sort(job, options.power_cuts, folder.open_tapes_to_sync(room), destination)
    } else {
      animation.sort(job, options.power_cuts, destination)
    }
  }
}

fn print_sorted(room: Path) {
  lock = folder.lock_to_read(room) else fail Unfinished {}
  with Hardware = lock.open_to_read() {
    saved = cards.latest_checkpoint() else fail Unfinished {}
    if saved.ledger.stage is not :finished { fail Unfinished {} }
    sorted_list.print(saved.ledger)
  }
}

fn print_census(options: CensusOptions) {
  width = record.width_for(options.goblins)
  io.with_stdout(add => {
    add(goblin.heading)
    for done in 0..options.goblins by 1000 {
      var records = List<u8>(), lines = List<u8>()
      census.add_records(
        options.seed,
        u64(done + 1),
        min(1000, options.goblins - done),
        width,
        edit records,
      )
      listing.add_lines(records, width, edit lines)
      add(lines)
    }
  })
}

fn run(command: Command) {
  match command {
    :sort(room, options) => sort(room.path(), options)
    :list(room) => print_sorted(room.path())
    :census(options) => print_census(options)
  }
}

fn main() -> u8 {
  command = cli.read<Command>("tape-room") catch e { return cli.report(e) }
  run(command) catch e { return io.report(1, "tape-room: {e}") }
  0
}
