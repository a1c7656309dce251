// Reads the final tape, and checks it without relying on how it was sorted. Each kind of census has
// its own way to do that, and this is the way in to both.
import ./any_goblin { AnyGoblin }
import ./ledger { Ledger }
import ./listing
import ./made_up_roll_call
import ./own_roll_call

pub spec fn has_passed(ledger: Ledger) -> Bool {
  if ledger.job.own is some(own) {
    own_roll_call.call(ledger, own) returned _
  } else {
    made_up_roll_call.call(ledger) returned _
  }
}

// Fails unless the final tape is the census, in order. Returns its first and last goblins.
pub fn call(ledger: Ledger) -> (AnyGoblin, AnyGoblin)? {
  claim if succeeds { has_passed(ledger) }

  call_either(ledger, is_listed: false, print: _ => {}, after_printing: () => {})
}

// Calls the roll, and gives `print` the lines of the goblins that come before any fault. That may
// run beside other cores, so anything that has to wait goes in `after_printing`.
pub fn call_aloud<E>(
  ledger: Ledger,
  print: nonblocking fn([u8]) fails E,
  after_printing: fn() fails E,
) {
  _ = call_either(ledger, is_listed: true, print: print, after_printing: after_printing)
}

// Without `is_listed`, no lines are made.
fn call_either<E>(
  ledger: Ledger,
  is_listed: Bool,
  print: nonblocking fn([u8]) fails E,
  after_printing: fn() fails E,
) -> (AnyGoblin, AnyGoblin)? {
  own = ledger.job.own else return made_up_roll_call.call(ledger, is_listed, print, after_printing)
  var listed = List<u8>()
  own_roll_call.call(ledger, own, line => {
    if not is_listed { return }
    listed.clear()
    listing.add_own_line(line, edit listed)
    print(listed)
    after_printing()
  })
}
