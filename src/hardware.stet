// The parts of the room that keep their contents when the power is off.
import io
import ./checkpoint { Slot }
import ./polyphase { Drive }

// A write erases all that's after it on a card, and may spoil all that's after it on a tape.
// Nothing is sure to survive a real power cut until it has been synced.
pub port Hardware {
  is_blank(drive: Drive) readonly -> Bool fails io.Error

  // All of a tape's blocks have the same size. Returns false if the tape ends first.
  read_block(drive: Drive, index: Size, edit bytes: [u8]) -> Bool fails io.Error
  write_block(drive: Drive, index: Size, bytes: [u8]) keeps fails io.Error
  sync_tapes() keeps within forever -> Synced

  read_card(slot: Slot) -> List<u8> fails io.Error
  punch_card(slot: Slot, at: Size, bytes: [u8]) keeps fails io.Error
  sync_card(slot: Slot) keeps within forever -> Synced

  // Unlike a punch, this still works after a sync has failed.
  wipe_card(slot: Slot) keeps fails io.Error
}

pub type Synced = synced | failed(io.Error)

pub fn sync_tapes() {
  :ok(outcome) = Hardware.sync_tapes() else fail NoAnswer {}
  if outcome is :failed(error) { fail error }
}

pub fn sync_card(slot: Slot) {
  :ok(outcome) = Hardware.sync_card(slot) else fail NoAnswer {}
  if outcome is :failed(error) { fail error }
}
