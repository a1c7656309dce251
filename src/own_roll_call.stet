// The roll call for a census of the user's own, whose file may be gone. The final tape has to be
// strictly in order, and to have as many goblins as the file did, with the same fingerprint.
import ./any_goblin { AnyGoblin }
import ./discrepancy { Discrepancy }
import ./fingerprint { Fingerprint }
import ./ledger { Ledger, OwnCensus }
import ./own_goblin { Column }
import ./own_record
import ./tape

// `first` and `last` are records, which are empty until a goblin has been heard.
type Register {
  order: Column,
  count: Size = 0,
  fingerprint: Fingerprint = Fingerprint {},
  first: List<u8> = [],
  last: List<u8> = [],
}

fn Register.hear(edit self, record: [u8]) {
  line = own_record.line_in(record)
  if @count == 0 {
    @first.extend(record)
  } else if own_record.key_of(@last, @order) >= own_record.key_of(record, @order) {
    fail Discrepancy.out_of_order(u64(own_goblin.number(line, :number)))
  }

  @count += 1
  @fingerprint.add(own_record.place_in(record), line)
  @last.clear()
  @last.extend(record)
}

// Gives `on_line` each goblin's line, up to any fault that shows before the end. Returns the first
// and last goblins.
pub fn call<E>(
  ledger: Ledger,
  census: OwnCensus,
  on_line: fn([u8]) fails E,
) -> (AnyGoblin, AnyGoblin)? {
  require ledger.stage is :finished
  claim before tape.read(_, drive, index, _) {
    drive == ledger.final_drive() and index == tape.read.calls.size
  }

  (job, drive) = (ledger.job, ledger.final_drive())
  var register = Register { order: census.order }, block = List.filled(job.shape().size(), u8(0))
  for index in 0..ledger.reels[drive].end {
    header = tape.read(ledger, drive, index, edit block)
    for record in header.records(block, job.record_size()).chunks(job.record_size()) {
      if not own_record.is_sound(record) { fail tape.Damaged { drive, index } }
      register.hear(record)
      on_line(own_record.line_in(record))
    }
  }

  if register.count < job.goblins { fail Discrepancy.missing(job.goblins - register.count) }
  if register.count > job.goblins or register.fingerprint != census.contents.fingerprint {
    fail Discrepancy.altered
  }

  if register.count == 0 { return none }
  (any_goblin.load(job, register.first, 0), any_goblin.load(job, register.last, 0))
}
