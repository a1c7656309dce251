// A picture of what's on each tape, for the visitor. The machine never sees it.
import ./any_goblin { AnyGoblin }
import ./ledger { Ledger }
import ./own_goblin { Column, Key }
import ./polyphase { Drive }
import ./tape

pub const cell_count = 60

// A cell has the first goblin in one block, or none if the tape there is blank.
pub type Strips { blocks: Size, order: Column, cells: List<List<AnyGoblin?>> }

// Samples what the ledger's tapes hold now.
pub fn survey(ledger: Ledger) -> Strips {
  var strips = Strips {
    blocks: ledger.job.blocks(),
    order: ledger.job.own?.order else :name,
    cells: List.filled(4, List.filled_by(cell_count, _ => none)),
  }

  for drive in 0..4 {
    var next = 0
    for cell in 0..cell_count {
      index = strips.block_at(cell)
      if next <= index < ledger.reels[drive].end {
        // A block that has been merged may be gone. Damage to any other is the machine's to report.
        found = tape.read_goblins(ledger, drive, index) catch tape.Damaged(_) { continue }
        strips.record_write(drive, index, found[0])
        next = index + 1
      }
    }
  }

  strips
}

pub fn Strips.block_at(self, cell: Size) -> Size { cell * @blocks / cell_count }

pub fn Strips.record_write(edit self, drive: Drive, index: Size, first: AnyGoblin) {
  for cell in 0..cell_count {
    if @block_at(cell) == index { @cells[drive][cell] = first }
    if @block_at(cell) > index { @cells[drive][cell] = none }
  }
}

// The height of each of a tape's bars, from 0 up to but not including `levels`. Made-up names are
// spread over the alphabet. The user's goblins may be bunched anywhere, so they go by their rank
// among all that the strips show.
pub fn Strips.heights(self, drive: Drive, levels: Size) -> List<Int?> {
  var keys = List<Key>()
  for strip in @cells {
    for cell in strip {
      if cell is some(:own(place, line)) { keys.push(own_goblin.key(line, place, @order)) }
    }
  }

  keys.sort()
  keys.dedup()
  @cells[drive].map(cell => match try cell {
    :made_up(one) => Int(one.goblin().initial() - 'A') * levels / 26
    :own(place, line) => {
      key = own_goblin.key(line, place, @order)
      keys.partition_point(other => other < key) * levels / keys.size
    }
  })
}
