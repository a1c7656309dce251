// The roll call for a made-up census, which can be made up again to check each goblin against.
//
// If each goblin is one of the census and comes strictly after the last, then none is repeated. So
// counting them is enough to show that none is missing, and it takes no memory.
part proofs/made_up_roll_call

import parallel
import ./any_goblin { AnyGoblin }
import ./block
import ./census
import ./discrepancy { Discrepancy }
import ./ledger { Job, Ledger }
import ./listing
import ./record { Record, all_in }
import ./tape

// The tape is read in sequence, onto sheets of about this many goblins. The other cores check one
// stack of sheets while this one prints the last stack, and fills it again.
const sheet_size = 2000
const stack_size = 3

// `previous` is the last record of the sheet before. Once the sheet has been called, `lines` lists
// those who passed, and `discrepancy` is what's wrong with the next. `before` is all who came
// earlier.
type Sheet {
  previous: Record? = none,
  records: List<u8> = [],
  lines: List<u8> = [],
  discrepancy: Discrepancy? = none,
  before: ProofOnly<List<Record>> = proof_only([]),
}
  claim @previous == @before.last()

// `damage` is held back until the blocks before it have been listed. `heard` is all who have been
// read.
type Reader {
  ledger: Ledger,
  block: List<u8>,
  index: Size = 0,
  count: Size = 0,
  first: Record? = none,
  last: Record? = none,
  damage: tape.Damaged? = none,
  heard: ProofOnly<List<Record>> = proof_only([]),
}
  claim @count == @heard.size and @last == @heard.last()

type Stack = [Sheet; stack_size]

// Whether these are the goblins of the census, in order, and each exactly once.
spec fn is_sorted_census(job: Job, goblins: [Record]) -> Bool {
  goblins.size == job.goblins
    and record.is_rising(goblins)
    and every number in 1..job.goblins + 1 { goblins.has(census.record_for(job.seed, u64(number))) }
}

// Whether each block that has been read had the goblins that `blocks` has in its place.
spec fn tape_holds(blocks: [List<Record>], width: record.Width) -> Bool {
  every tape.read(_, _, index, bytes) returned header {
    blocks.get(index) == all_in(
      bytes.slice(block.header_size, block.header_size + header.count * width) else [],
      width,
    )
  }
}

// Leaves the sheet empty if there's no more to read.
fn Reader.fill(edit self, edit sheet: Sheet) {
  spec tape_width = (old @ledger).job.made_up_width()
  claim @ledger == old @ledger and sheet.discrepancy == old sheet.discrepancy
  claim if succeeds {
    sheet.before == old @heard and sheet.after(tape_width) == @heard
  }

  claim if succeeds and sheet.records.is_empty() { @is_done() }
  claim if succeeds and (old self).is_done() { @is_done() and @heard == old @heard }

  // It reads the final tape in sequence, and hears just the goblins that are in its blocks.
  claim before tape.read(_, drive, index, _) {
    drive == (old @ledger).final_drive() and index == old @index + tape.read.calls.size
  }

  claim if succeeds and @damage is none { @index == old @index + tape.read.calls.size }
  claim if succeeds {
    every blocks: List<List<Record>> {
      if tape_holds(blocks, tape_width) and (old self).has_heard(blocks) { @has_heard(blocks) }
    }
  }

  drive = @ledger.final_drive()
  width = @ledger.job.made_up_width()
  sheet.previous = @last
  sheet.before = @heard
  sheet.records.clear()
  while sheet.records.size < sheet_size * width
      and @index < @ledger.reels[drive].end
      and @damage is none {
    header = tape.read(@ledger, drive, @index, edit @block) catch tape.Damaged(damage) {
      @damage = damage
      return
    }

    records = header.records(@block, width)
    proof record.all_in_joined(sheet.records, records, width)

    sheet.records.extend(records)
    @heard = proof_only(@heard + all_in(records, width))
    @index += 1
    @count += header.count
    if @first is none { @first = record.load(records, width, 0) }
    @last = record.load(records, width, header.count - 1)
  }
}

// Prints a stack that has been called, and fills it again.
fn Reader.turn_over<E>(edit self, edit stack: Stack, print: nonblocking fn([u8]) fails E) {
  spec width = (old @ledger).job.made_up_width()
  claim @ledger == old @ledger
  claim if succeeds {
    every at in 0..stack_size { (old stack)[at].discrepancy is none }
  }

  claim if succeeds {
    stack[0].before == old @heard and is_stack(stack, width, @heard)
  }

  claim if succeeds and (stack[0].records.is_empty() or (old self).is_done()) { @is_done() }

  for at in 0..stack_size {
    if not stack[at].lines.is_empty() { print(stack[at].lines) }
    if stack[at].discrepancy is some(discrepancy) { fail discrepancy }
    @fill(edit stack[at])
  }
}

fn call_stack(edit stack: Stack, job: Job, is_listed: Bool) {
  claim every at in 0..stack_size {
    stack[at].is_called(job)
      and stack[at].before == (old stack)[at].before
      and stack[at].records == (old stack)[at].records
  }

  stack.parallel_each((_, edit sheet) => sheet.call(job, is_listed))
}

fn Sheet.call(edit self, job: Job, is_listed: Bool) {
  claim @before == old @before and @records == old @records
  claim @is_called(job)

  width = job.made_up_width()
  stranger = census.find_stranger(job.seed, job.goblins, @records, width)
  known = stranger else (@records.size / width)
  misplaced = record.find_misplaced(@previous, @records[..known * width], width)
  passed = misplaced else known

  proof one_more_sheet(job, @before, all_in(@records, width))
  if passed * width < @records.size {
    number = record.load(@records, width, passed).number
    @discrepancy = if misplaced is none { :stranger(number) } else { :out_of_order(number) }
  }

  @lines.clear()
  if is_listed {
    listing.add_lines(@records[..passed * width], width, edit @lines)
  }
}

// Fails unless the final tape is the census, in order. Returns its first and last goblins.
pub fn call<E>(
  ledger: Ledger,
  is_listed: Bool,
  print: nonblocking fn([u8]) fails E,
  after_each_stack: fn() fails E,
) -> (AnyGoblin, AnyGoblin)? {
  claim if succeeds { read_final_tape(ledger) returned _ }

  reader = read_final_tape(ledger, is_listed, print, after_each_stack)
  (:made_up(try reader.first), :made_up(try reader.last))
}

fn read_final_tape<E>(
  ledger: Ledger,
  is_listed: Bool,
  print: nonblocking fn([u8]) fails E,
  after_each_stack: fn() fails E,
) -> Reader {
  require ledger.stage is :finished

  // It only succeeds if it has read the tape to its end, and what it heard is the sorted census.
  claim if succeeds { result.index >= ledger.reels[ledger.final_drive()].end }
  claim if succeeds { is_sorted_census(ledger.job, result.heard) }

  job = ledger.job
  var reader = Reader { ledger, block: List.filled(job.shape().size(), 0) }
  var near: Stack = [Sheet {}, Sheet {}, Sheet {}], far: Stack = [Sheet {}, Sheet {}, Sheet {}]
  reader.turn_over(edit far, print)
  while not far[0].records.is_empty() or not near[0].records.is_empty() {
    invariant all_pass(job, near[0].before) and is_stack(near, job.made_up_width(), far[0].before)
    invariant every at in 0..stack_size { near[at].is_called(job) }
    invariant is_stack(far, job.made_up_width(), reader.heard)
      and (far[0].records.size > 0 or reader.is_done())

    _ = parallel.both_complete(
      () => reader.turn_over(edit near, print),
      () => call_stack(edit far, job, is_listed),
    )
    after_each_stack()
    swap(edit near, edit far)
  }

  if reader.damage is some(damage) { fail damage }
  if reader.count < job.goblins { fail Discrepancy.missing(job.goblins - reader.count) }
  proof counting_is_enough(job, reader.heard)
  reader
}
