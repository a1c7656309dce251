const label = Label { drive: 1, pass: 2, index: 3 }
const shape = Shape { capacity: 3, record_size: 9 }

fn sample() -> List<u8> { encode(label, shape, "Bogwort 1Nibtoe  2", true) }

test "a block reads back as it was written" (
  place: Label,
  first: [u8; 32],
  others: List<[u8; 32]>,
  ends_run: Bool,
) {
  (count, record_size) = (others.size + 1, each(9, 32))
  records = (others + [first]).flat_map(one => copy one[..record_size])
  roomy = Shape { capacity: count + each(0, 5), record_size }
  bytes = encode(place, roomy, records, ends_run)
  header = Header { count, ends_run }
  expect bytes.size == roomy.size()
  expect decode(place, roomy, bytes) == header and header.records(bytes, record_size) == records
}

test "a block with any bit flipped, or cut short anywhere, is refused" {
  for at in 0..shape.size() {
    expect decode(label, shape, sample()[..at]) is none
    for bit in 0..8 {
      var bytes = sample()
      bytes[at] ^= u8(1) << bit
      expect decode(label, shape, bytes) is none
    }
  }
}

test "a block from another drive, pass or place is refused" {
  expect decode(label, shape, sample()) is not none
  expect decode(Label { ..label, drive: 2 }, shape, sample()) is none
  expect decode(Label { ..label, pass: 6 }, shape, sample()) is none
  expect decode(Label { ..label, index: 4 }, shape, sample()) is none
}
