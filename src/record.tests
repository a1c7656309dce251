fn packed(seed: u64, number: u64) -> Record {
  pack(goblin.made_up(seed, number)) else panic("a made-up goblin packs")
}

test "a made-up goblin loses nothing by being packed" (seed: u64, number: u64) {
  expect packed(seed, number).goblin() == goblin.made_up(seed, number)
}

test "any other goblin is refused, or loses nothing" (other: Goblin) {
  named = goblin.made_up(1, 1)
  for one in [other, Goblin { ..other, name_start: named.name_start, name_end: named.name_end }] {
    if pack(one) is some(record) { expect record.goblin() == one }
  }
}

test "records are in the order of their goblins" (seed: u64) {
  records = List.filled_by(40, i => packed(seed, u64(i)))
  for one in records {
    for other in records + [Record { ..one, number: 20 }] {
      expect one.precedes(other) == one.goblin().precedes(other.goblin())
    }
  }
}

test "records read back at every width" (records: List<Record>, width: Width) {
  fitting = records.map(one => Record { ..one, number: one.number >> (8 * (14 - width)) })
  expect fitting.all(one => one.fits(width))
  expect load_all(store_all(fitting, width), width) == fitting
}

test "a record is just wide enough for the last goblin's number" {
  goblins = (1 << each(0..56)) + each(-1, 0, 1)
  last = Record { name: 0, number: u64(goblins), details: 0 }
  width = width_for(goblins)
  expect last.fits(width) and (width == 9 or not last.fits(width - 1))
  expect width_for(1 << 56) == 14
}
