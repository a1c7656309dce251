import ./census
import ./record { Record }

test "any names are sorted, and namesakes stay in order" (names: List<u16>, width: Width) {
  var records = List<Record>()
  for name in names + names.reversed() {
    records.push(Record { name, number: u64(records.size), details: ~u32(records.size) })
  }

  expect record.load_all(sorted_by_name(record.store_all(records, width), width), width)
    == records.sorted_by(one => one.name)
}

test "a piece of the census becomes a run" {
  var records = List<u8>()
  census.add_records(1, 65_000, each(1, 31, 32, 4096), 9, edit records)
  goblins = record.load_all(records, 9).map(one => one.goblin())
  expect record.load_all(sorted_by_name(records, 9), 9).map(one => one.goblin())
    == goblins.sorted_by(one => (one.name(), one.number))
}
