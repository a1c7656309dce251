import ./ledger { Job }

fn sample(serial: Size) -> Checkpoint {
  var ledger = Ledger.new(Job { goblins: 1000, memory: 16, seed: 7 })
  for _ in 0..serial % 50 { _ = ledger.tally.deal() }
  ledger.reels[3].end = serial
  Checkpoint { serial, ledger }
}

test "the newer of two whole cards is used, whichever slot it's in" (serial: u32) {
  (older, newer) = (sample(serial), sample(Int(serial) + 1))
  expect latest(older.card(), newer.card()) == newer
  expect latest(newer.card(), older.card()) == newer
}

test "a card that's torn anywhere gives way to the previous one" {
  (older, newer) = (sample(8), sample(9))
  for size in 0..newer.card().size {
    expect latest(older.card(), newer.card()[..size]) == older
    expect latest(newer.card()[..size], older.card()) == older
    expect latest(newer.card()[..size], []) is none
  }
}

test "a card that's part new and part old is never a third checkpoint" {
  (stale, fresh) = (sample(7).card(), sample(9).card())
  for size in 0..min(stale.size, fresh.size) {
    mixed = fresh[..size] + stale[size..]
    expect from_card(mixed) is none or mixed == stale or mixed == fresh
  }
}

test "a card with any bit flipped is rejected" {
  for at in 0..sample(9).card().size {
    for bit in 0..8 {
      var card = sample(9).card()
      card[at] ^= u8(1) << bit
      expect from_card(card) is none
    }
  }
}
