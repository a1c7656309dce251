// The user's own goblins that wait to be merged.
import ./block { Header }
import ./inspection
import ./ledger { Ledger }
import ./own_goblin { Column }
import ./own_record { OwnRecordSize }
import ./polyphase { Rank }
import ./tape

// `records` has each input's records that are still to be merged.
pub type OwnInputs {
  pub readonly record_size: OwnRecordSize,
  order: Column,
  records: [List<u8>; 3] = [[], [], []],
}
  claim every rank in 0..3 { @records[rank].size % @record_size == 0 }

pub fn OwnInputs.new(record_size: OwnRecordSize, order: Column) -> OwnInputs {
  OwnInputs { record_size, order }
}

pub spec fn OwnInputs.count(self, rank: Rank) -> Int { @records[rank].size / @record_size }

pub fn OwnInputs.is_empty(self, rank: Rank) -> Bool { @records[rank].is_empty() }

pub fn OwnInputs.waiting(self, rank: Rank) -> [u8] { @records[rank] }

pub fn OwnInputs.read(edit self, ledger: Ledger, rank: Rank) -> Header {
  proved require ledger.job.record_size() == @record_size, @count(rank) == 0

  (drive, size) = (ledger.tally.input_drive(rank), @record_size)
  reel = ledger.reels[drive]
  var bytes = List.filled(ledger.job.shape().size(), u8(0))
  header = tape.read(ledger, drive, reel.start, edit bytes)
  records = header.records(bytes, size)
  is_sound =
    inspection.fits_ledger(header, ledger, rank) and own_record.is_run(records, size, @order)
  if not is_sound { fail tape.Damaged { drive, index: reel.start } }
  proof own_record.whole_records(header.count - reel.taken, size)
  @records[rank].extend(records[reel.taken * size..])
  header
}

pub inline fn OwnInputs.merge(edit self, room: Size, edit output: List<u8>) -> [Size; 3] {
  size = @record_size
  taken = own_record.merge([@records[0], @records[1], @records[2]], size, @order, room, edit output)
  drop_merged(taken[0], size, edit @records[0])
  drop_merged(taken[1], size, edit @records[1])
  drop_merged(taken[2], size, edit @records[2])
  taken
}

fn drop_merged(taken: Size, size: OwnRecordSize, edit records: List<u8>) {
  proved require records.size % size == 0, taken * size <= records.size
  claim records.size % size == 0 and records.size / size == (old records).size / size - taken

  records.remove_range(0, taken * size)
}
