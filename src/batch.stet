// Sorts at full speed, with no animation.
import cores
import io
import ./cards
import ./early_sync { Crew, Syncs }
import ./gremlin { Gremlin }
import ./ledger { Job, Ledger }
import ./machine
import ./output { Output }
import ./polyphase { Drive }
import ./report
import ./roll_call

// A tape is synced early once it has been given this many bytes.
const usual_early_sync_size = 512 * 1024

// `tapes` are second handles on the hardware's files.
pub fn sort(
  job: Job,
  power_cuts: Size,
  take tapes: List<io.File>,
  destination: Output? = none,
  early_sync_size: Size = usual_early_sync_size,
) {
  claim before machine.power_up(begun) { cards.keep_job(begun) returned _ }

  // It only reports the roll call, and only succeeds, once that has passed.
  claim before report.roll_called(_) { roll_call.call returned _ }
  claim if succeeds { roll_call.call returned _ }

  // The same goes for a save, if one was asked for.
  claim before report.census_saved(_) { Output.save returned _ }
  claim if succeeds and destination is not none { Output.save returned _ }

  cards.keep_job(job)
  finished = sort_syncing_early(job, power_cuts, tapes, early_sync_size)
  _ = roll_call.call(finished)
  Console.print(report.roll_called(job))
  if destination is some(file) {
    file.save(finished)
    Console.print(report.census_saved(job))
  }
}

fn sort_syncing_early(
  job: Job,
  power_cuts: Size,
  take tapes: List<io.File>,
  early_sync_size: Size,
) -> Ledger {
  with Crew = cores.Crew<Drive>.new(max_threads: 1), Syncs = early_sync.Handles.new(tapes) {
    cores.with_threads(
      Crew,
      () => run_to_end(job, power_cuts, early_sync_size),
      (take drive) => Syncs.sync(drive),
    )
  }
}

fn run_to_end(job: Job, power_cuts: Size, early_sync_size: Size) -> Ledger {
  var gremlin = Gremlin.new(job, power_cuts)
  loop {
    if run_until_cut(job, edit gremlin, early_sync_size) is some(finished) { return finished }
  }
}

// Returns the last ledger, or none if the power was cut. The machine is gone either way.
fn run_until_cut(job: Job, edit gremlin: Gremlin, early_sync_size: Size) -> Ledger? {
  // A card that has been begun isn't finished until the early syncs have been asked how they went.
  claim before machine.Machine.step {
    if last machine.Machine.step returned :began_checkpoint {
      after machine.Machine.step returned :began_checkpoint { early_sync.finish returned _ }
    }
  }

  var running = machine.power_up(job), unsynced = [0; 4]
  block_size = job.shape().size()
  Console.print(report.powered_up(running, cards.states()))
  while not running.is_finished() {
    event = running.step()
    match event {
      :wrote(drive, _, _) => {
        unsynced[drive] += block_size
        if unsynced[drive] >= early_sync_size and early_sync.start(drive) { unsynced[drive] = 0 }
      }
      :began_checkpoint => {
        early_sync.finish()
        unsynced = [0; 4]
      }
      :advanced => Console.print(report.stage(running.ledger))
      else => {}
    }

    if gremlin.strikes_after(event) {
      Console.print(report.power_cut(running))
      return none
    }
  }

  running.ledger
}
