import ./fakes { packed }

fn plain_records(seed: u64, first: u64, count: Size) -> List<Record> {
  List.filled_by(count, i => packed(goblin.made_up(seed, first + u64(i))))
}

test "the records are those of the plainly made-up goblins" (
  seed: u64,
  first: u64,
  count: u8,
  width: Width,
) {
  fitting = first >> (8 * (14 - width) + 2)
  var records: List<u8> = [7]
  add_records(seed, fitting, count, width, edit records)
  expect records == [7] + record.store_all(plain_records(seed, fitting, count), width)
}

test "a goblin with any bit altered is a stranger, wherever it is" {
  (width, place) = (each(9, 10, 14), each(0, 63, 64, 69))
  var records = record.store_all(plain_records(5, 1, 70).reversed(), width)
  expect find_stranger(5, 70, records, width) is none
  for bit in 0..8 * width {
    records[place * width + bit / 8] ^= u8(1) << (bit % 8)
    expect find_stranger(5, 70, records, width) == place
    records[place * width + bit / 8] ^= u8(1) << (bit % 8)
  }
}

test "a goblin whose number isn't in the census is a stranger" {
  expect find_stranger(5, 9, record.store_all(plain_records(5, 0, 9), 9), 9) == 0
  expect find_stranger(5, 9, record.store_all(plain_records(5, 1, 11), 9), 9) == 9
}
