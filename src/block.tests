const label = Label { drive: 1, pass: 2, index: 3 }

fn sample() -> List<u8> {
  encode(label, 3, [goblin.made_up(1, 1), goblin.made_up(1, 2)], true)
}

test "a block reads back as it was written" (
  place: Label,
  first: Goblin,
  others: List<Goblin>,
  ends_run: Bool,
) {
  goblins = others + [first]
  capacity = goblins.size + each(0, 5)
  bytes = encode(place, capacity, goblins, ends_run)
  expect bytes.size == size(capacity)
  expect decode(place, capacity, bytes) == Block { goblins, ends_run }
}

test "a block with any bit flipped, or cut short anywhere, is refused" {
  for at in 0..size(3) {
    expect decode(label, 3, sample()[..at]) is none
    for bit in 0..8 {
      var bytes = sample()
      bytes[at] ^= u8(1) << bit
      expect decode(label, 3, bytes) is none
    }
  }
}

test "a block from another drive, pass or place is refused" {
  expect decode(label, 3, sample()) is not none
  expect decode(Label { ..label, drive: 2 }, 3, sample()) is none
  expect decode(Label { ..label, pass: 6 }, 3, sample()) is none
  expect decode(Label { ..label, index: 4 }, 3, sample()) is none
}
