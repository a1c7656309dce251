fn dealt(runs: Int) -> Tally {
  var tally = Tally.new()
  for _ in 0..runs { _ = tally.deal() }
  tally
}

fn totals(tally: Tally) -> List<Int> { List.filled_by(4, drive => tally.pile_on(drive).total()) }

test "a perfect number of runs needs no dummies" {
  shares: List<Int> =
    each([1, 0, 0, 0], [1, 1, 1, 0], [4, 3, 2, 0], [13, 11, 7, 0], [81, 68, 44, 0])
  tally = dealt(shares.sum())
  expect totals(tally) == shares and tally.inputs.all(pile => pile.dummies == 0)
}

test "runs are dealt across the tapes, so that the dummies are spread out" {
  var tally = Tally.new(), drives = ""
  for _ in 0..15 { drives.add(letter(tally.deal())) }
  expect drives == "ABCABAABCABABCA"
  expect tally.inputs.map(pile => pile.dummies) == [0, 1, 1]
}

test "17 runs are merged in four phases" {
  var tally = dealt(17), history = [totals(tally)] + List<List<Int>>()
  while tally.level > 0 {
    while tally.can_merge() { _ = tally.merge() }
    tally.end_phase()
    history.push(totals(tally))
  }

  expect history == [[7, 6, 4, 0], [3, 2, 0, 4], [1, 0, 2, 2], [0, 1, 1, 1], [1, 0, 0, 0]]
}

test "any number of runs ends as one, and no dummy is ever behind a real run" {
  var tally = dealt(each(1..200))
  while tally.level > 0 {
    while tally.can_merge() {
      if not tally.merge().has(true) { expect tally.output.real == 0 }
    }

    tally.end_phase()
  }

  expect tally.inputs == [Pile { real: 1 }, Pile {}, Pile {}]
}
