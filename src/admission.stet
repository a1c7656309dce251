// Decides which job a sort does in a room, or refuses it. Nothing here changes the room.
import ./cards
import ./census_file { CensusFile }
import ./folder { Unopened }
import ./ledger { Job, OwnCensus }
import ./output { Output }
import ./sort_options { SortOptions }
import ./source { NeedsFile }

const watchable_job = Job { goblins: 240, memory: 16, seed: 1 }
const full_size_job = Job { goblins: 1_000_000, memory: 2000, seed: 1 }

pub data OtherJob { job: Job }

pub OtherJob is Shown {
  fn text(self) -> LogLine {
    match @job.own {
      some(own) => {
        "this room has another sort: a file's, with --by {own.order} --memory {@job.memory}"
      }
      none => {
        Job { goblins, memory, seed, .. } = @job
        "this room has another sort: --goblins {goblins} --memory {memory} --seed {seed}"
      }
    }
  }
}

// The order decides which refusal the user sees, and each check relies on those before it.
pub fn admit(room: Unopened, options: SortOptions, file: CensusFile?, destination: Output?) -> Job {
  // The room's files have to be its own, and its checkpoint sound, before its job is believed.
  if file is some(given) { room.refuse_own_file(given.stat) }
  if room.latest is some(saved) { cards.inspect(saved) }

  // Only the job says whether this is a file's sort, which has more rules if it lacks its file.
  job = choose_job(options, file, room.job)
  if job.own is not none and file is none { check_resuming_without_file(room, destination) }
  job
}

// The whole census has to be on tape, and the output mustn't be a file that could be the census.
fn check_resuming_without_file(room: Unopened, destination: Output?) {
  saved = room.latest else fail NeedsFile {}
  if saved.ledger.needs_file() { fail NeedsFile {} }
  if destination is some(output) { output.refuse_possible_census(saved.ledger) }
}

// A room that has begun one job is never given another, which would overwrite its tapes.
fn choose_job(options: SortOptions, file: CensusFile?, begun: Job?) -> Job {
  claim if succeeds and begun is some(other) { result == other }

  // A file is only sorted in a room that's for those very bytes, and never as made-up goblins.
  claim if succeeds and file is some(given) { result.own?.contents == given.contents }

  usual = begun else (if options.no_animation { full_size_job } else { watchable_job })
  own: OwnCensus? = if file is some(given) {
    OwnCensus { contents: given.contents, order: options.order else usual.own?.order else :name }
  } else if options.goblins is none and options.seed is none {
    usual.own
  } else {
    none
  }

  job = Job {
    goblins: file?.goblins else options.goblins else usual.goblins,
    memory: options.memory else usual.memory,
    seed: options.seed else usual.seed,
    own,
  }

  if begun is some(other) and other != job { fail OtherJob { job: other } }
  job
}
