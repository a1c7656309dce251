// Reads a room's two cards, and punches its job card. The machine punches the checkpoints.
import ./checkpoint { CardState, Checkpoint, Slot, job_slot }
import ./hardware { Hardware }
import ./inspection
import ./ledger { Job }

pub data NoCheckpoint {}

pub NoCheckpoint is Shown {
  fn text(self) -> LogLine {
    "the tapes have been written, but neither checkpoint can be read"
  }
}

pub data DamagedCard { serial: Size }

pub DamagedCard is Shown {
  fn text(self) -> LogLine {
    "checkpoint {@serial} is damaged: no sort could have saved it"
  }
}

pub fn states() -> [CardState; 2] {
  [checkpoint.state_of(Hardware.read_card(0)), checkpoint.state_of(Hardware.read_card(1))]
}

// Whether both cards have been read, and this is the newest that's whole.
pub spec fn is_newest_read(choice: Checkpoint?) -> Bool {
  any Hardware.read_card(first_slot) returned first {
    any Hardware.read_card(second_slot) returned second {
      first_slot == 0 and second_slot == 1 and checkpoint.is_newest(choice, first, second)
    }
  }
}

// Returns none if no sort has begun.
pub fn latest_checkpoint() -> Checkpoint? {
  claim if succeeds { is_newest_read(result) }

  latest = checkpoint.latest(Hardware.read_card(0), Hardware.read_card(1))
  match latest {
    some(saved) => inspect(saved)
    none => refuse_written_tapes()
  }

  latest
}

// This is for a room with no checkpoint. The first is saved before any tape is written, so no power
// cut leaves a room that it refuses.
pub fn refuse_written_tapes() {
  if [0, 1, 2, 3].any(drive => not Hardware.is_blank(drive)) { fail NoCheckpoint {} }
}

pub fn inspect(saved: Checkpoint) {
  if not inspection.is_checkpoint(saved) { fail DamagedCard { serial: saved.serial } }
}

// Makes sure that the room will remember its job, even if it never saves a checkpoint.
pub fn keep_job(job: Job) {
  // It only punches a job card, and only in a room that has no checkpoint.
  claim before Hardware.punch_card(slot, at, card) {
    slot == job_slot and at == 0 and card == checkpoint.job_card(job) and is_newest_read(none)
  }

  // It only succeeds if the room had a checkpoint or this job's card, or that card is now synced.
  claim if succeeds {
    after Hardware.punch_card returned _ { Hardware.sync_card(job_slot) returned :ok(:synced) }
  }

  claim if succeeds {
    Hardware.punch_card called
      or any Hardware.read_card(slot) returned card {
        checkpoint.from_card(card) is not none
          or (slot == job_slot and checkpoint.job_on(card) == job)
      }
  }

  if latest_checkpoint() is none and checkpoint.job_on(Hardware.read_card(job_slot)) != job {
    Hardware.punch_card(job_slot, 0, checkpoint.job_card(job))
    sync_or_wipe(job_slot)
  }
}

pub fn sync_or_wipe(slot: Slot) {
  hardware.sync_card(slot) catch e {
    // The card would read back as whole, though the disk may never have it, so wipe it. If that
    // fails too, the first failure is still the one to report.
    Hardware.wipe_card(slot) catch _ {}
    fail e
  }
}
