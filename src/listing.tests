import ./census
import ./record { Record }

fn expect_plain_lines(records: [Record], width: Width) {
  var text = List<u8>()
  add_lines(record.store_all(records, width), width, edit text)
  expect text == records.map(one => one.goblin().line()).join("").bytes
}

test "any records give their goblins' lines" (records: List<Record>, shift: u8) {
  expect_plain_lines(records.map(one => Record { ..one, number: one.number >> (shift % 64) }), 14)
}

test "a census gives its goblins' lines, sorted or not" (seed: u64, count: u8) {
  var bytes = List<u8>()
  census.add_records(seed, 1, count, 9, edit bytes)
  records = record.load_all(bytes, 9)
  expect_plain_lines(records, 9)
  expect_plain_lines((records + records).sorted_by(one => one.name), 9)
}

test "every group of four digits is written, in either half of a number" {
  var line = [u8(0); 8]
  for group in 0..10_000 {
    for number in [group, group * 10_000, group * 10_000 + 9999 - group] {
      size = put_digits(edit line, 0, number)
      expect line[..size] == "{number}".bytes
    }
  }
}
