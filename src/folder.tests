import system { FakeDisk }
import ./cards
import ./fakes { final_tape, open_to_sort, plainly_sorted, run_for }
import ./ledger { Job }
import ./machine { Machine }

with Fs, Disk, FileInfo, FileControl = FakeDisk.new()

const job = Job { goblins: 9, memory: 4, seed: 1 }

// Runs the sort until the card with this serial number is half punched, or else to its end.
fn run_until_punching(serial: Int) -> Machine {
  var running = machine.power_up(job)
  while not running.is_finished() and running.half_punched?.serial != serial { _ = running.step() }
  running
}

// Hardware whose program is killed before it can wipe a card.
type Unwiped {}

Unwiped is Hardware {
  forward is_blank, read_block, write_block, sync_tapes, read_card, punch_card, sync_card

  fn wipe_card(self, _slot: Slot) {}
}

test "a card whose sync failed, and which was never wiped, doesn't lose the room" {
  serial = each(1..=12)
  with Hardware = open_to_sort("room") {
    with Hardware = Unwiped {} {
      var running = run_until_punching(serial)
      Disk.failing_syncs = 1
      expect running.step() fails io.Error { .. }
    }
  }

  // The next run finds that card whole, and loses power as it punches the other.
  with Hardware = open_to_sort("room") {
    expect run_until_punching(serial + 1).saved?.serial == serial
  }

  Disk.restart(each(0..8))
  with Hardware = open_to_sort("room") {
    expect cards.latest_checkpoint()?.serial == serial
    expect final_tape(run_until_punching(0).ledger) == plainly_sorted(job)
  }
}

test "a card that reached the disk though its sync failed, and was wiped, doesn't lose the room" {
  with Hardware = open_to_sort("room") {
    var running = run_until_punching(each(2..=12))
    (Disk.failing_syncs, Disk.false_sync_failures) = (1, 1)
    expect running.step() fails io.Error { .. }
  }

  // The next run goes back to the other card, and loses power as it does the work again.
  with Hardware = open_to_sort("room") {
    var running = machine.power_up(job)
    _ = running.step()
  }

  Disk.restart(each(0..8))
  with Hardware = open_to_sort("room") {
    expect final_tape(run_until_punching(0).ledger) == plainly_sorted(job)
  }
}

// Its tapes are several pages long, since a failed sync loses whole pages.
const paged_job = Job { goblins: 1500, memory: 400, seed: 1 }

type Fault =
  | nothing
  | failed_sync(after: u8, saves_anyway: Bool)
  | failed_change(after: u8)
  | power_loss(after: u8)

// A run of the program, which is killed after these steps if its fault hasn't stopped it first.
data Run { steps: u8, fault: Fault, can_wipe: Bool, restart_seed: u8? }

fn run_briefly(run: Run) {
  match run.fault {
    :nothing => {}
    :failed_sync(after, saves_anyway) => {
      Disk.syncs_before_failure = Int(after % 32)
      Disk.false_sync_failures = Int(saves_anyway)
    }
    :failed_change(after) => Disk.failing_changes = [Int(after)]
    :power_loss(after) => Disk.power_loss_after = Int(after)
  }

  with Hardware = open_to_sort("room", piece_size: 1024) {
    if run.can_wipe {
      _ = run_for(paged_job, run.steps)
    } else {
      with Hardware = Unwiped {} { _ = run_for(paged_job, run.steps) }
    }
  }
}

// Runs the program, and then mends the disk.
fn suffer(run: Run) {
  run_briefly(run) catch io.Error(_) {}
  Disk.syncs_before_failure = none
  Disk.false_sync_failures = 0
  Disk.failing_changes = []
  if run.restart_seed is not none or run.fault is :power_loss(_) {
    Disk.restart(Int(run.restart_seed else 0))
  }
}

fn checkpoint_in_room() -> checkpoint.Checkpoint? {
  with Hardware = open_to_sort("room") { cards.latest_checkpoint() }
}

// The machine only spares what the checkpoint that it found relies on, so no other may turn up.
test "whatever failed before, the checkpoint that a sort finds is the one that the disk has" {
  after = u8(each(0..32))
  fault = each(Fault.failed_sync(after, false), :failed_sync(after, true), :failed_change(after))
  suffer(Run { steps: 255, fault, can_wipe: each(false, true), restart_seed: none })
  found = checkpoint_in_room() else return
  Disk.restart(each(0..4))
  expect checkpoint_in_room() == found
}

test "a room survives one disk fault after another" (runs: [Run; 6]) {
  for run in runs { suffer(run) }

  with Hardware = open_to_sort("room") {
    var running = machine.power_up(paged_job)
    while not running.is_finished() { _ = running.step() }
  }

  Disk.restart(0)
  with Hardware = open_to_sort("room") {
    finished = machine.power_up(paged_job)
    expect finished.is_finished() and final_tape(finished.ledger) == plainly_sorted(paged_job)
  }
}

type Found = missing | empty | unknown

test "with no whole card, a sort only starts where a sort may have left all that's there" {
  found = List.filled_by(6, _ => each(Found.all))
  for at, name in file_names {
    if found[at] is :empty { Disk.write_file("room/{name}", "") }
    if found[at] is :unknown { Disk.write_file("room/{name}", "someone's own") }
  }

  // A sort makes all of its files, and then punches a card, before it writes on a tape.
  may_start = not found.has(:unknown) or not (found.has(:missing) or found[..4].has(:unknown))
  files = copy Fs.files
  has_started = {
    with Hardware = open_to_sort("room") { run_until_punching(2).saved?.serial == 1 }
  } catch _ {
    false
  }

  expect has_started == may_start
  expect has_started or Fs.files == files
}

test "whichever files a used room has lost, a reader is told of one" {
  with Hardware = open_to_sort("room") { _ = run_until_punching(0) }
  lost = file_names.filter(_ => each(false, true)).map(name => "room/{name}")
  if lost.is_empty() or lost.size == file_names.size { return }
  for path in lost { _ = Fs.files.swap_remove(path) }
  lock = lock_to_read("room") else panic("the room has been written in")
  expect lock.open_to_read() fails io.Error { reason: :missing, .. }
}
