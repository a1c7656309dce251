import system { FakeDisk }
import ./fakes { final_tape, plainly_sorted }
import ./ledger { Job }
import ./machine { Machine }

with Fs, Disk, FileInfo, FileControl = FakeDisk.new()

const job = Job { goblins: 9, memory: 4, seed: 1 }

// Runs the sort until the card with this serial number is half punched, or else to its end.
fn run_until_punching(serial: Int) -> Machine {
  var running = machine.power_up(job)
  while not running.is_finished() and running.half_punched?.serial != serial { _ = running.step() }
  running
}

// Hardware whose program is killed before it can wipe a card.
type Unwiped {}

Unwiped is Hardware {
  forward is_blank, read_block, write_block, sync_tapes, read_card, punch_card, sync_card

  fn wipe_card(self, _slot: Slot) {}
}

test "a card whose sync failed, and which was never wiped, doesn't lose the room" {
  serial = each(1..=12)
  with Hardware = open_to_sort("room") {
    with Hardware = Unwiped {} {
      var running = run_until_punching(serial)
      Disk.failing_syncs = 1
      expect running.step() fails io.Error { .. }
    }
  }

  // The next run finds that card whole, and loses power as it punches the other.
  with Hardware = open_to_sort("room") {
    expect run_until_punching(serial + 1).saved?.serial == serial
  }

  Disk.restart(each(0..8))
  with Hardware = open_to_sort("room") {
    expect machine.latest_checkpoint()?.serial == serial
    expect final_tape(run_until_punching(0).ledger) == plainly_sorted(job)
  }
}
