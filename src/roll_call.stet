// Reads the final tape, and checks it without relying on how it was sorted.
import ./goblin { Goblin }
import ./ledger { Job, Ledger }
import ./tape

pub type Discrepancy = stranger(number: u64) | out_of_order(number: u64) | missing(count: Int)

pub Discrepancy is Shown {
  fn text(self) -> LogLine {
    match self {
      :stranger(number) => "goblin {number} on the final tape isn't in the census"
      :out_of_order(number) => "goblin {number} on the final tape is repeated or out of order"
      :missing(count) => "the final tape is {count} short of the census"
    }
  }
}

// If each goblin is one of the census and comes strictly after the last, then none is repeated. So
// counting them is enough to show that none is missing, and it takes no memory.
type RollCall { job: Job, count: Size = 0, last: Goblin? = none }

fn RollCall.call(edit self, next: Goblin) {
  is_in_census =
    1 <= next.number <= u64(@job.goblins) and next == goblin.made_up(@job.seed, next.number)
  if not is_in_census { fail Discrepancy.stranger(next.number) }
  if @last is some(last) and not last.precedes(next) { fail Discrepancy.out_of_order(next.number) }
  @last = next
  @count += 1
}

// Passes each goblin on the final tape to `visit`. It fails unless they're the census, in order.
pub fn read_final_tape<E>(ledger: Ledger, visit: fn(Goblin) fails E) {
  require ledger.stage is :finished

  var roll = RollCall { job: ledger.job }
  drive = ledger.final_drive()
  for index in 0..ledger.reels[drive].end {
    for packed in tape.read_records(ledger, drive, index) {
      next = packed.goblin()
      roll.call(next)
      visit(next)
    }
  }

  if roll.count < ledger.job.goblins { fail Discrepancy.missing(ledger.job.goblins - roll.count) }
}
