// Reads the final tape, and checks it without relying on how it was sorted.
//
// If each goblin is one of the census and comes strictly after the last, then none is repeated. So
// counting them is enough to show that none is missing, and it takes no memory.
import cores
import io
import ./census
import ./ledger { Job, Ledger }
import ./listing
import ./record { Record }
import ./tape

// The tape is read in sequence, and is handed to the cores in sheets of about this many goblins.
const sheet_size = 2000

pub type Discrepancy = stranger(number: u64) | out_of_order(number: u64) | missing(count: Int)

pub Discrepancy is Shown {
  fn text(self) -> LogLine {
    match self {
      :stranger(number) => "goblin {number} on the final tape isn't in the census"
      :out_of_order(number) => "goblin {number} on the final tape is repeated or out of order"
      :missing(count) => "the final tape is {count} short of the census"
    }
  }
}

// `previous` is the last record of the sheet before.
type Sheet { previous: Record?, records: List<u8> }

// `damage` is held back until the blocks before it have been passed on.
type Reader {
  ledger: Ledger,
  index: Size = 0,
  count: Size = 0,
  last: Record? = none,
  damage: tape.Damaged? = none,
}

// Returns none at the end of the tape, if it had enough goblins.
fn Reader.next(edit self) -> Sheet? {
  if @damage is some(damage) { fail damage }
  (job, drive) = (@ledger.job, @ledger.final_drive())
  end = @ledger.reels[drive].end
  if @index == end {
    if @count < job.goblins { fail Discrepancy.missing(job.goblins - @count) }
    return none
  }

  var bytes = List.filled(job.shape().size(), u8(0)), records = List<u8>()
  blocks = max(sheet_size / job.capacity(), 1)
  records.reserve(blocks * bytes.size)
  for index in @index..min(@index + blocks, end) {
    header = tape.read(@ledger, drive, index, edit bytes) catch tape.Damaged(damage) {
      if records.is_empty() { fail damage }
      @damage = damage
      break
    }

    records.extend(header.records(bytes, job.width()))
    @index += 1
  }

  count = records.size / job.width()
  @count += count
  previous = replace(edit @last, record.load(records, job.width(), count - 1))
  Sheet { previous, records }
}

// Returns how many of the goblins pass, and what's wrong with the next.
fn Sheet.call(self, job: Job) -> (Size, Discrepancy?) {
  width = job.width()
  stranger = census.find_stranger(job.seed, job.goblins, @records, width)
  known = stranger else (@records.size / width)
  var last = @previous else Record { name: 0, number: 0, details: 0 }
  for place in 0..known {
    next = record.load(@records, width, place)
    if not last.precedes(next) { return (place, :out_of_order(next.number)) }
    last = next
  }

  (known, stranger.map(place => Discrepancy.stranger(record.load(@records, width, place).number)))
}

// Fails unless the final tape is the census, in order. Returns its first and last goblins.
pub fn call_on_one_core(ledger: Ledger) -> (Record, Record)? {
  require ledger.stage is :finished

  var reader = Reader { ledger }, first: Record? = none
  while reader.next() is some(sheet) {
    if sheet.call(ledger.job).1 is some(discrepancy) { fail discrepancy }
    if first is none { first = record.load(sheet.records, ledger.job.width(), 0) }
  }

  (try first, try reader.last)
}

// Fails unless the final tape is the census, in order. If `is_listed`, it prints those who pass.
pub fn call(ledger: Ledger, is_listed: Bool) {
  require ledger.stage is :finished

  job = ledger.job
  _ = cores.fold_stream(
    Reader { ledger },
    Reader.next,
    :in_order,
    0,
    (take sheet) => {
      (passed, discrepancy) = sheet.call(job)
      listed = if is_listed { passed } else { 0 }
      (listing.lines(sheet.records[..listed * job.width()], job.width()), discrepancy)
    },
    (edit _, take called) => {
      if not called.0.is_empty() { io.write_stdout(called.0) }
      if called.1 is some(discrepancy) { fail discrepancy }
    },
  )
}
