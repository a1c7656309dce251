// Reads and writes goblins on the tapes that a ledger describes.
import ./block { Block }
import ./goblin { Goblin }
import ./hardware { Hardware }
import ./ledger { Ledger }
import ./polyphase { Drive, letter }

pub data Damaged { drive: Drive, index: Size }

pub Damaged is Shown {
  fn text(self) -> LogLine { "tape {letter(@drive)} is damaged at block {@index}" }
}

pub fn read(ledger: Ledger, drive: Drive, index: Size) -> Block {
  capacity = ledger.job.capacity()
  bytes = Hardware.read_block(drive, index, block.size(capacity)) else fail Damaged { drive, index }
  block.decode(ledger.label(drive, index), capacity, bytes) else fail Damaged { drive, index }
}

// Writes a block after the last one that the ledger knows of, and returns its index.
pub fn append(edit ledger: Ledger, drive: Drive, goblins: [Goblin], ends_run: Bool) -> Size {
  index = ledger.reels[drive].end
  bytes = block.encode(ledger.label(drive, index), ledger.job.capacity(), goblins, ends_run)
  Hardware.write_block(drive, index, bytes)
  ledger.reels[drive].end += 1
  index
}
