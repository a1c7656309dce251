import system { FakeDisk }
import ./cards
import ./fakes { FakeHardware, final_tape, plainly_sorted }
import ./hardware { Hardware }

with Hardware = FakeHardware {}, Fs, Disk, FileInfo, FileControl = FakeDisk.new()

const job = Job { goblins: 60, memory: 8, seed: 1 }

fn stand_in_tapes() -> List<io.File> { List.filled_by(4, drive => io.open_to_write("./{drive}")) }

test "a sort carries on while its tapes are synced early" {
  finished = sort_syncing_early(job, each(0, 5), stand_in_tapes(), early_sync_size: 1)
  expect Disk.sync.calls.size > 0 and final_tape(finished) == plainly_sorted(job)
}

test "no card is finished after an early sync has failed" {
  tapes = stand_in_tapes()
  Disk.sync.answer_next(:failed(:other))
  syncs_before = Disk.sync.calls.size
  expect sort_syncing_early(job, 0, tapes, early_sync_size: 1) fails io.Error { .. }
  expect Disk.sync.calls.size == syncs_before + 1
  expect cards.states().has(:torn)
}
