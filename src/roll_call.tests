import system { FakeStdout }
import ./fakes { FakeHardware, packed, plainly_sorted }
import ./goblin { Goblin }
import ./hardware { Hardware }

with Hardware = FakeHardware {}, Stdout, Console = FakeStdout.new()

const job = Job { goblins: 5, memory: 8, seed: 1 }

fn finished_with(sorted: Job, goblins: [Goblin]) -> Ledger {
  var ledger = Ledger { ..Ledger.new(sorted), stage: :finished }
  for block in goblins.chunks(sorted.capacity()) {
    _ = tape.append(edit ledger, 0, record.store_all(block.map(packed), sorted.width()), false)
  }

  ledger
}

// Writes these goblins as the final tape, and calls the roll in one way or the other.
fn called(goblins: [Goblin], is_on_one_core: Bool) {
  ledger = finished_with(job, goblins)
  if is_on_one_core { _ = call_on_one_core(ledger) } else { call(ledger, is_listed: false) }
}

test "the sorted census passes, and is listed" {
  goblins = plainly_sorted(job)
  expect call_on_one_core(finished_with(job, goblins)) == (packed(goblins[0]), packed(goblins[4]))
  call(finished_with(job, goblins), is_listed: true)
  expect listed() == lines_of(goblins)
}

test "a goblin who's missing, repeated or out of place is noticed" {
  var goblins = plainly_sorted(job)
  (at, is_on_one_core) = (each(0..4), each(false, true))
  expect called(goblins[..at] + goblins[at + 1..], is_on_one_core) fails :missing(1)
  expect called(goblins[..at + 1] + goblins[at..4], is_on_one_core) fails :out_of_order(_)
  goblins.swap(at, at + 1)
  expect called(goblins, is_on_one_core) fails :out_of_order(_)
}

test "a goblin who was altered, or isn't in this census, is noticed" {
  var goblins = plainly_sorted(job)
  goblins[0] = each(
    Goblin { ..goblins[0], teeth: (goblins[0].teeth + 1) % 48 },
    goblin.made_up(1, 0),
    goblin.made_up(1, 6),
  )
  expect called(goblins, each(false, true)) fails :stranger(_)
}

fn listed() -> Text {
  Stdout.write_unbuffered.calls.map(write => write.args.data.utf8_lossy()).join("")
}

fn lines_of(goblins: [Goblin]) -> Text { goblins.map(one => one.line()).join("") }

const long_job = Job { goblins: 2 * sheet_size + 700, memory: 2000, seed: 1 }

test "a list stops just before a goblin who's out of order, even between two sheets" {
  var goblins = plainly_sorted(long_job)
  at = sheet_size + each(-1, 0, 1)
  goblins.swap(at - 1, at)
  expect call(finished_with(long_job, goblins), is_listed: true) fails :out_of_order(_)
  expect listed() == lines_of(goblins[..at])
}

test "a list stops just before a damaged block" {
  (goblins, damaged) = (plainly_sorted(long_job), each(0, 4, 6, 9))
  ledger = finished_with(long_job, goblins)
  Hardware.tapes[0][damaged][20] ^= 1
  expect call(ledger, is_listed: true) fails tape.Damaged(_)
  expect listed() == lines_of(goblins[..damaged * long_job.capacity()])
}
