import ./fakes { FakeHardware, final_tape, plainly_sorted }
import ./hardware { Hardware }

with Hardware = FakeHardware {}

// Unlike `goblins_held`, this counts those in a buffer that have been merged already.
fn Machine.goblins_stored(self) -> Int {
  @pending_goblins().size + @inputs.headers.sum(header => header?.count else 0)
}

fn run_to_end(edit machine: Machine) {
  while not machine.is_finished() {
    _ = machine.step()
    expect machine.goblins_stored() <= machine.ledger.job.memory
  }
}

test "every small census is sorted, within working memory and reading in sequence" {
  job = Job { goblins: each(0..=130), memory: each(4, 12), seed: 1 }
  var machine = power_up(job)
  run_to_end(edit machine)
  expect final_tape(machine.ledger) == plainly_sorted(job)
}

test "a census with many namesakes is sorted" {
  job = Job { goblins: 5000, memory: 100, seed: 2 }
  var machine = power_up(job)
  run_to_end(edit machine)
  sorted = final_tape(machine.ledger)
  expect sorted == plainly_sorted(job)
  expect sorted.chunks_by(one => one.name()).size < 4900

  // The 50 runs are padded to 57, which takes six phases.
  expect machine.ledger.phase == 6
}

test "a damaged block stops the sort" {
  var machine = power_up(Job { goblins: 40, memory: 8, seed: 1 })
  while machine.ledger.stage is not :merging { _ = machine.step() }
  Hardware.tapes[1][2][20] ^= 1
  expect run_to_end(edit machine) fails tape.Damaged { drive: 1, index: 2 }
}

// Powers up, and cuts the power after this many steps, or at the end. Returns what was lost.
fn run_for(job: Job, steps: Int) -> Machine {
  var machine = power_up(job)
  for _ in 0..steps {
    if not machine.is_finished() { _ = machine.step() }
  }

  machine
}

fn expect_sorted_in_the_end(job: Job) {
  var machine = power_up(job)
  run_to_end(edit machine)
  expect final_tape(machine.ledger) == plainly_sorted(job)
}

// A sort of 75 goblins in blocks of two takes fewer steps than this.
const longest_sort = 600

test "the power may fail after any step" {
  job = Job { goblins: 75, memory: 8, seed: 3 }
  steps = each(0..=longest_sort)
  was_finished = run_for(job, steps).is_finished()
  if steps == longest_sort { expect was_finished }
  expect_sorted_in_the_end(job)
}

type CensusSize = Int where 0 <= it <= 200
type BlockSize = Int where 1 <= it <= 5
type Lifetime = Int where 0 <= it <= 60

test "the power may fail again and again" (
  goblins: CensusSize,
  capacity: BlockSize,
  seed: u64,
  lifetimes: List<Lifetime>,
) {
  job = Job { goblins, memory: 4 * capacity, seed }
  for steps in lifetimes { _ = run_for(job, steps) }
  expect_sorted_in_the_end(job)
}

test "a sort finishes even if the power never lasts for as long as the last merge takes" {
  job = Job { goblins: 240, memory: 16, seed: 1 }
  steps = each(60..70)
  expect List.filled_by(100, _ => run_for(job, steps).is_finished()).has(true)
  expect_sorted_in_the_end(job)
}

test "after each checkpoint is torn, the machine resumes from the one before" {
  job = Job { goblins: 100, memory: 8, seed: 4 }
  var machine = power_up(job), torn = 0
  while not machine.is_finished() {
    _ = machine.step()
    if machine.half_punched is some(next) and next.serial > torn {
      torn = next.serial
      previous = machine.saved
      machine = power_up(job)
      expect machine.saved == previous and machine.pending.is_empty()
    }
  }

  expect torn > 20 and final_tape(machine.ledger) == plainly_sorted(job)
}

test "a checkpoint may be damaged long after it was saved" {
  job = Job { goblins: 75, memory: 8, seed: 3 }
  lost = run_for(job, each(5..=longest_sort))
  if lost.half_punched is none and lost.saved is some(saved) and saved.serial > 1 {
    Hardware.cards[saved.slot()][15] ^= 1
    expect latest_checkpoint()?.serial == saved.serial - 1
    expect_sorted_in_the_end(job)
  }
}

test "tapes are left alone if both checkpoints are lost" {
  job = Job { goblins: 75, memory: 8, seed: 3 }
  _ = run_for(job, 100)
  Hardware.cards = [[], []]
  expect power_up(job) fails NoCheckpoint {}
}

test "a checkpoint that couldn't be synced isn't used" {
  job = Job { goblins: 75, memory: 8, seed: 3 }
  var machine = run_for(job, 100)
  Hardware.sync_card.answer_next(:timed_out)
  expect run_to_end(edit machine) fails NoAnswer {}
  expect latest_checkpoint() == machine.saved
}

test "the largest censuses, whose records are wider, are sorted in the same way" {
  job = Job { goblins: 1 << each(24, 32, 40, 48, 56), memory: 12, seed: 1 }
  var machine = power_up(job)
  while machine.ledger.reels[census_drive].end < 30 { _ = machine.step() }

  // The rest of the census would take too long, so this skips it.
  machine = Machine { ledger: Ledger { ..machine.ledger, stage: :dealing }, saved: machine.saved }
  run_to_end(edit machine)
  expect final_tape(machine.ledger) == plainly_sorted(Job { ..job, goblins: 90 })
}
