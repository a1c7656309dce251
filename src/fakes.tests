// Hardware in memory, a plain sort, and ways to run the machine. The hardware panics if a tape is
// read out of sequence, or if anything that either card relies on is overwritten.
import ./checkpoint { Slot }
import ./folder { Folder }
import ./goblin { Goblin }
import ./hardware { Hardware }
import ./ledger { Job, Ledger }
import ./machine { Machine }
import ./polyphase { Drive }
import ./record { Record }
import ./tape
import ./tape_file { PieceSize }

// `heads` has the block that each drive would read next. It's none after a power-up or a write,
// which are the only times that a tape may be wound to another place.
pub shared type FakeHardware {
  pub tapes: [List<List<u8>>; 4] = [[], [], [], []],
  pub cards: [List<u8>; 2] = [[], []],
  pub heads: [Int?; 4] = [none; 4],
}

pub FakeHardware is Hardware {
  fn is_blank(self, drive: Drive) -> Bool { @tapes[drive].is_empty() }

  fn read_block(edit self, drive: Drive, index: Size, edit bytes: [u8]) -> Bool {
    if @heads[drive] is some(head) and head != index { panic("a tape was read out of sequence") }
    @heads[drive] = index + 1
    bytes.copy_from(@tapes[drive].get(index) else return false)
    true
  }

  fn write_block(edit self, drive: Drive, index: Size, bytes: [u8]) {
    if index > @tapes[drive].size { panic("a write left a gap on a tape") }
    for card in @cards {
      saved = checkpoint.from_card(card) else continue
      reel = saved.ledger.reels[drive]
      if max(reel.start, index) < reel.end {
        panic("a block that a card relies on was overwritten")
      }
    }

    @tapes[drive].truncate(index)
    @tapes[drive].push(copy bytes)
    @heads[drive] = none
  }

  fn sync_tapes(self) -> Hardware.sync_tapes { :ok(:synced) }

  fn read_card(edit self, slot: Slot) -> List<u8> {
    @heads = [none; 4]
    @cards[slot]
  }

  fn punch_card(edit self, slot: Slot, at: Size, bytes: [u8]) {
    @cards[slot].truncate(at)
    @cards[slot].extend(bytes)
  }

  fn sync_card(self, _slot: Slot) -> Hardware.sync_card { :ok(:synced) }

  fn wipe_card(edit self, slot: Slot) { @cards[slot].clear() }
}

// Powers up, and cuts the power after this many steps, or at the end. Returns what was lost.
pub fn run_for(job: Job, steps: Int) -> Machine {
  var running = machine.power_up(job)
  for _ in 0..steps {
    if not running.is_finished() { _ = running.step() }
  }

  running
}

pub fn packed(one: Goblin) -> Record { record.pack(one) else panic("the goblin can be packed") }

pub fn plainly_sorted(job: Job) -> List<Goblin> {
  census = List.filled_by(job.goblins, i => goblin.made_up(job.seed, u64(i + 1)))
  census.sorted_by(one => (one.name(), one.number))
}

pub fn final_tape(ledger: Ledger) -> List<Goblin> {
  drive = ledger.final_drive()
  var goblins = List<Goblin>()
  for index in 0..ledger.reels[drive].end {
    for found in tape.read_goblins(ledger, drive, index) {
      :made_up(one) = found else panic("the census is made up")
      goblins.push(one.goblin())
    }
  }

  goblins
}

// Opens the real files of a room, for a test that has no rival to keep out.
pub fn open_to_sort(path: Path, piece_size: PieceSize = tape_file.usual_piece_size) -> Folder {
  (_, unopened) = folder.lock_to_sort(path)
  unopened.open(piece_size)
}
