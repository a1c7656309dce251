// Reads the final tape, and checks it without relying on how it was sorted.
//
// If each goblin is one of the census and comes strictly after the last, then none is repeated. So
// counting them is enough to show that none is missing, and it takes no memory.
import io
import parallel
import ./census
import ./goblin
import ./ledger { Job, Ledger }
import ./listing
import ./record { Record }
import ./tape

// The tape is read in sequence, onto sheets of about this many goblins. The other cores check one
// stack of sheets while this one prints the last stack, and fills it again.
const sheet_size = 2000
const stack_size = 3

pub type Discrepancy = stranger(number: u64) | out_of_order(number: u64) | missing(count: Int)

pub Discrepancy is Shown {
  fn text(self) -> LogLine {
    match self {
      :stranger(number) => "goblin {number} on the final tape isn't in the census"
      :out_of_order(number) => "goblin {number} on the final tape is repeated or out of order"
      :missing(count) => "the final tape is {count} short of the census"
    }
  }
}

// `previous` is the last record of the sheet before. Once the sheet has been called, `lines` lists
// those who passed, and `discrepancy` is what's wrong with the next.
type Sheet {
  previous: Record? = none,
  records: List<u8> = [],
  lines: List<u8> = [],
  discrepancy: Discrepancy? = none,
}

// `damage` is held back until the blocks before it have been listed.
type Reader {
  ledger: Ledger,
  block: List<u8>,
  index: Size = 0,
  count: Size = 0,
  first: Record? = none,
  last: Record? = none,
  damage: tape.Damaged? = none,
}

// Leaves the sheet empty if there's no more to read.
fn Reader.fill(edit self, edit sheet: Sheet) {
  (drive, width) = (@ledger.final_drive(), @ledger.job.width())
  sheet.previous = @last
  sheet.records.clear()
  while sheet.records.size < sheet_size * width
      and @index < @ledger.reels[drive].end
      and @damage is none {
    header = tape.read(@ledger, drive, @index, edit @block) catch tape.Damaged(damage) {
      @damage = damage
      return
    }

    records = header.records(@block, width)
    sheet.records.extend(records)
    @index += 1
    @count += header.count
    if @first is none { @first = record.load(records, width, 0) }
    @last = record.load(records, width, header.count - 1)
  }
}

fn Sheet.call(edit self, job: Job, is_listed: Bool) {
  width = job.width()
  stranger = census.find_stranger(job.seed, job.goblins, @records, width)
  known = stranger else (@records.size / width)
  misplaced = record.find_misplaced(@previous, @records[..known * width], width)
  passed = misplaced else known
  if passed * width < @records.size {
    number = record.load(@records, width, passed).number
    @discrepancy = if misplaced is none { :stranger(number) } else { :out_of_order(number) }
  }

  @lines.clear()
  if is_listed {
    listing.add_lines(@records[..passed * width], width, edit @lines)
  }
}

// Fails unless the final tape is the census, in order. Returns its first and last goblins.
pub fn call(ledger: Ledger) -> (Record, Record)? {
  read_final_tape(ledger, is_listed: false, after_each_stack: () => {})
}

// Calls the roll, and prints the heading and the goblins that come before any fault.
pub fn list(ledger: Ledger) {
  io.with_stdout(add => {
    add(goblin.heading)

    // `add` can't be called beside other cores, but it fails if any output has been lost.
    _ = read_final_tape(ledger, is_listed: true, after_each_stack: () => add([]))
  })
}

fn read_final_tape<E>(
  ledger: Ledger,
  is_listed: Bool,
  after_each_stack: fn() fails E,
) -> (Record, Record)? {
  require ledger.stage is :finished

  job = ledger.job
  var reader = Reader { ledger, block: List.filled(job.shape().size(), 0) }
  var near = List.filled(stack_size, Sheet {}), far = List.filled(stack_size, Sheet {})
  for edit sheet in far { reader.fill(edit sheet) }
  while not far[0].records.is_empty() or not near[0].records.is_empty() {
    _ = parallel.both_complete(
      () => {
        for edit sheet in near {
          if not sheet.lines.is_empty() { Stdout.write(sheet.lines) }
          if sheet.discrepancy is some(discrepancy) { fail discrepancy }
          reader.fill(edit sheet)
        }
      },
      () => far.parallel_each((_, edit sheet) => sheet.call(job, is_listed)),
    )
    after_each_stack()
    swap(edit near, edit far)
  }

  if reader.damage is some(damage) { fail damage }
  if reader.count < job.goblins { fail Discrepancy.missing(job.goblins - reader.count) }
  (try reader.first, try reader.last)
}
