const job = Job { goblins: 9, memory: 8, seed: 1 }

// The ledger once the census has been dealt as this many runs, of a block each.
fn dealt(runs: Int) -> Ledger {
  var ledger = Ledger { ..Ledger.new(job), stage: :dealing }
  ledger.reels[census_drive] = Reel { start: runs, end: runs }
  for _ in 0..runs {
    drive = ledger.tally.deal()
    ledger.reels[drive].end += 1
  }

  ledger
}

test "the last block of a census may be short" {
  expect job.capacity() == 2 and job.blocks() == 5
  expect Job { ..job, goblins: 0 }.blocks() == 0
}

test "a single run needs no merging" {
  var ledger = dealt(1)
  expect ledger.is_stage_over()
  ledger.advance()
  expect ledger.stage == :finished and ledger.final_drive() == 0
}

test "the first phase reuses the census tape, under a new label" {
  var ledger = dealt(3)
  ledger.advance()
  expect ledger.stage == :merging and not ledger.is_stage_over()
  dealt = Reel { end: 1, is_packed: true }
  expect ledger.reels == [dealt, dealt, dealt, Reel { pass: 1, is_packed: true }]
}
