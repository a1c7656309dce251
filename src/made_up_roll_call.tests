import io
import system { FakeDisk, FakeStdout }
import ./fakes { FakeHardware, packed, plainly_sorted }
import ./folder
import ./goblin { Goblin }
import ./hardware { Hardware }
import ./output
import ./roll_call
import ./sorted_list

with Hardware = FakeHardware {}, Stdout, Console = FakeStdout.new()

const job = Job { goblins: 5, memory: 8, seed: 1 }

fn finished_with(sorted: Job, goblins: [Goblin]) -> Ledger {
  var ledger = Ledger { ..Ledger.new(sorted), stage: :finished }
  for block in goblins.chunks(sorted.capacity()) {
    _ = tape.append(
      edit ledger,
      0,
      record.store_all(block.map(packed), sorted.made_up_width()),
      false,
    )
  }

  ledger
}

// Writes these goblins as the final tape, and returns what the roll call lists from it.
fn called(goblins: [Goblin]) -> Text {
  sorted_list.print(finished_with(job, goblins))
  listed()
}

test "the sorted census passes" {
  goblins = plainly_sorted(job)
  expect roll_call.call(finished_with(job, goblins))
    == (:made_up(packed(goblins[0])), :made_up(packed(goblins[4])))
  expect called(goblins) == lines_of(goblins)
}

test "a goblin who's missing, repeated or out of place is noticed" {
  var goblins = plainly_sorted(job)
  at = each(0..4)
  expect called(goblins[..at] + goblins[at + 1..]) fails :missing(1)
  expect called(goblins[..at + 1] + goblins[at..4]) fails :out_of_order(_)
  goblins.swap(at, at + 1)
  expect called(goblins) fails :out_of_order(_)
}

test "a goblin who was altered, or isn't in this census, is noticed" {
  var goblins = plainly_sorted(job)
  goblins[0] = each(
    Goblin { ..goblins[0], teeth: (goblins[0].teeth + 1) % 48 },
    goblin.made_up(1, 0),
    goblin.made_up(1, 6),
  )
  expect called(goblins) fails :stranger(_)
}

fn listed() -> Text {
  Stdout.write.calls.map(write => write.args.data.utf8_lossy()).join("")
}

fn lines_of(goblins: [Goblin]) -> Text { goblin.heading + goblins.map(one => one.line()).join("") }

const long_job = Job { goblins: (2 * stack_size + 1) * sheet_size + 700, memory: 2000, seed: 1 }

test "a list stops just before a goblin who's out of order, even between two sheets" {
  var goblins = plainly_sorted(long_job)
  at = each(1, stack_size) * sheet_size + each(-1, 0, 1)
  goblins.swap(at - 1, at)
  expect sorted_list.print(finished_with(long_job, goblins)) fails :out_of_order(_)
  expect listed() == lines_of(goblins[..at])
}

test "a list stops just before a damaged block" {
  (goblins, damaged) = (plainly_sorted(long_job), each(0, 4, 6, 9, 12, 29))
  ledger = finished_with(long_job, goblins)
  Hardware.tapes[0][damaged][20] ^= 1
  expect sorted_list.print(ledger) fails tape.Damaged(_)
  expect listed() == lines_of(goblins[..damaged * long_job.capacity()])
}

fn save(ledger: Ledger) {
  choice = output.choose("sorted.tsv", "room", none)
  (lock, _) = folder.lock_to_sort("room")
  choice.for_room(lock).save(ledger)
}

test "a saved list has every sheet" with Fs, Disk, FileInfo, FileControl = FakeDisk.new() {
  goblins = plainly_sorted(long_job)
  save(finished_with(long_job, goblins))
  expect io.read_text("sorted.tsv") == lines_of(goblins) and listed() == ""
}

test "a list that fails its roll call, or fills the disk, isn't saved"
    with Fs, Disk, FileInfo, FileControl = FakeDisk.new() {
  io.save("sorted.tsv", "last year's")
  goblins = plainly_sorted(long_job)
  expect save(finished_with(long_job, goblins[1..])) fails :missing(1)

  ledger = finished_with(long_job, goblins)
  Hardware.tapes[0][29][20] ^= 1
  expect save(ledger) fails tape.Damaged(_)

  Fs.free_bytes = each(0, 100_000, lines_of(goblins).size - 1)
  expect save(finished_with(long_job, goblins)) fails io.Error {
    path: "sorted.tsv",
    reason: :full,
    ..,
  }

  expect Fs.files.keys() == ["sorted.tsv"] and io.read_text("sorted.tsv") == "last year's"
}
