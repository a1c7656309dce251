import ./fakes { packed }
import ./goblin
import ./ledger { Reel }

test "only records that are strictly in order are a run" (numbers: List<u8>, is_sorted: Bool) {
  var records = numbers.map(number => packed(goblin.made_up(1, u64(number) + 1)))
  if is_sorted { records.sort_by(one => (one.name, one.number)) }
  keys = records.map(one => (one.name, one.number))
  width = each(9, 10, 14)
  expect is_run(record.store_all(records, width), width)
    == (keys.is_sorted() and Set.of(keys).size == keys.size)
}

// Whether a block fits the last run of a tape that has three blocks, each with room for two
// goblins.
fn fits_last_run(index: Size, count: block.Capacity, ends_run: Bool) -> Bool {
  var ledger = Ledger.new(Job { goblins: 6, memory: 8, seed: 1 })
  ledger.reels[0] = Reel { start: index, end: 3, is_in_run: true, is_packed: true }
  fits_ledger(Header { count, ends_run }, ledger, 0)
}

test fits_last_run {
  1, 2, false => true
  2, 1, true  => true
  1, 1, false => false  // It's short in the middle of a run.
  1, 2, true  => false  // The run ends before the tape does.
  2, 2, false => false  // The tape ends before the run does.
  3, 2, false => false  // It's a stale block, past the end of the tape.
}
