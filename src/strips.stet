// A picture of what's on each tape, for the visitor. The machine never sees it.
import ./any_goblin { AnyGoblin }
import ./ledger { Ledger }
import ./polyphase { Drive }
import ./tape

pub const cell_count = 60

// A cell has the initial of the first goblin in one block, or none if the tape there is blank.
pub type Strips { blocks: Size, pub readonly cells: [[u8?; cell_count]; 4] }

// Samples what the ledger's tapes hold now.
pub fn survey(ledger: Ledger) -> Strips {
  var strips = Strips { blocks: ledger.job.blocks(), cells: [[none; cell_count]; 4] }
  for drive in 0..4 {
    var next = 0
    for cell in 0..cell_count {
      index = strips.block_at(cell)
      if next <= index < ledger.reels[drive].end {
        // A block that has been merged may be gone. Damage to any other is the machine's to report.
        found = tape.read_goblins(ledger, drive, index) catch tape.Damaged(_) { continue }
        strips.record_write(drive, index, found[0])
        next = index + 1
      }
    }
  }

  strips
}

pub fn Strips.block_at(self, cell: Size) -> Size { cell * @blocks / cell_count }

pub fn Strips.record_write(edit self, drive: Drive, index: Size, first: AnyGoblin) {
  for cell in 0..cell_count {
    if @block_at(cell) == index { @cells[drive][cell] = first.name()[0] }
    if @block_at(cell) > index { @cells[drive][cell] = none }
  }
}
