import ./fakes { packed }
import ./goblin

test "only records that are strictly in order are a run" (numbers: List<u8>, is_sorted: Bool) {
  var records = numbers.map(number => packed(goblin.made_up(1, u64(number) + 1)))
  if is_sorted { records.sort_by(one => (one.name, one.number)) }
  keys = records.map(one => (one.name, one.number))
  width = each(9, 10, 14)
  expect is_run(record.store_all(records, width), width)
    == (keys.is_sorted() and Set.of(keys).size == keys.size)
}
