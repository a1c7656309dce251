// Reads and writes records on the tapes that a ledger describes.
//
// The first release wrote goblins unpacked. A tape that it began stays that way until it's reused,
// so its goblins are packed as they're read, and unpacked as they're written.
import ./any_goblin { AnyGoblin }
import ./block { Header, Shape }
import ./first_release
import ./hardware { Hardware }
import ./ledger { Job, Ledger }
import ./polyphase { Drive, letter }
import ./record

pub data Damaged { drive: Drive, index: Size }

pub Damaged is Shown {
  fn text(self) -> LogLine { "tape {letter(@drive)} is damaged at block {@index}" }
}

// Reads a block into `bytes`, whose size is that of the job's shape.
pub fn read(ledger: Ledger, drive: Drive, index: Size, edit bytes: [u8]) -> Header {
  claim if succeeds { result.count <= ledger.job.capacity() }

  // It's the block that the hardware has there, and has passed the check for its label.
  claim if succeeds and ledger.reels[drive].is_packed {
    block.decode(ledger.label(drive, index), ledger.job.shape(), bytes) == result
      and any Hardware.read_block(on, at, found) returned true {
        on == drive and at == index and found == bytes
      }
  }

  if not ledger.reels[drive].is_packed { return read_unpacked(ledger, drive, index, edit bytes) }
  read_shaped(ledger, ledger.job.shape(), drive, index, edit bytes)
}

fn read_shaped(
  ledger: Ledger,
  shape: Shape,
  drive: Drive,
  index: Size,
  edit bytes: [u8],
) -> Header {
  if not Hardware.read_block(drive, index, edit bytes) { fail Damaged { drive, index } }
  block.decode(ledger.label(drive, index), shape, bytes) else fail Damaged { drive, index }
}

fn unpacked_shape(job: Job) -> Shape {
  Shape { ..job.shape(), record_size: first_release.record_size }
}

fn read_unpacked(ledger: Ledger, drive: Drive, index: Size, edit bytes: [u8]) -> Header {
  (shape, width) = (unpacked_shape(ledger.job), ledger.job.made_up_width())
  var unpacked = List.filled(shape.size(), u8(0))
  header = read_shaped(ledger, shape, drive, index, edit unpacked)
  records = header.records(unpacked, first_release.record_size)
  for place in 0..header.count {
    one = first_release.load(records.chunk(place, first_release.record_size))
      else fail Damaged { drive, index }
    packed = record.pack(one) else fail Damaged { drive, index }
    if not packed.fits(width) { fail Damaged { drive, index } }
    packed.store(edit bytes[block.header_size..], width, place)
  }

  header
}

// A slower way to read a block, for a caller with no buffer of its own.
pub fn read_goblins(ledger: Ledger, drive: Drive, index: Size) -> List<AnyGoblin> {
  var bytes = List.filled(ledger.job.shape().size(), u8(0))
  header = read(ledger, drive, index, edit bytes)
  any_goblin.load_all(ledger.job, header.records(bytes, ledger.job.record_size()))
}

// Writes a block after the last one that the ledger knows of, and returns its index.
pub fn append(edit ledger: Ledger, drive: Drive, records: [u8], ends_run: Bool) -> Size {
  // It writes a block of just these records, under the label that a reader will expect.
  claim before Hardware.write_block(on, at, _) {
    on == drive and at == (old ledger).reels[drive].end
  }

  claim before Hardware.write_block(on, at, bytes) {
    if (old ledger).reels[drive].is_packed {
      bytes == block.encode((old ledger).label(on, at), (old ledger).job.shape(), records, ends_run)
    }
  }

  index = ledger.reels[drive].end
  label = ledger.label(drive, index)
  bytes = if ledger.reels[drive].is_packed {
    block.encode(label, ledger.job.shape(), records, ends_run)
  } else {
    block.encode(label, unpacked_shape(ledger.job), unpack(records, ledger.job), ends_run)
  }

  Hardware.write_block(drive, index, bytes)
  ledger.reels[drive].end += 1
  index
}

fn unpack(records: [u8], job: Job) -> List<u8> {
  count = records.size / job.made_up_width()
  var bytes = List.filled(count * first_release.record_size, u8(0))
  for place in 0..count {
    one = record.load(records, job.made_up_width(), place).goblin()
    first_release.store(one, edit bytes.chunk(place, first_release.record_size))
  }

  bytes
}
