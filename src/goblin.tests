test "goblins are ordered by name, and then by number" (seed: u64) {
  goblins = List.filled_by(40, i => made_up(seed, u64(i)))
  for one in goblins {
    for other in goblins {
      expect one.precedes(other) == ((one.name(), one.number) < (other.name(), other.number))
    }
  }
}

test "the end of a long name counts before the number, which settles a tie" {
  first = made_up(1, 1)
  namesake = Goblin { ..first, number: 2 }
  expect first.precedes(namesake) and not namesake.precedes(first) and not first.precedes(first)
  expect namesake.precedes(Goblin { ..first, name_end: first.name_end + 1 })
}

test "a made-up name is a capitalised word of at most 12 letters" (seed: u64, number: u64) {
  name = made_up(seed, number).name()
  expect 5 <= name.size <= 12 and name[0] is 'A'..='Z'
  expect name.bytes[1..].all(letter => letter is 'a'..='z')
}
