import ./fakes { FakeHardware, packed }
import ./goblin
import ./ledger { Reel }

with Hardware = FakeHardware {}

const job = Job { goblins: 5, memory: 8, seed: 1 }

fn first_release_ledger() -> Ledger { Ledger { ..Ledger.new(job), reels: [Reel {}; 4] } }

fn first_release_block(one: goblin.Goblin) -> List<u8> {
  var bytes = [u8(0); first_release.record_size]
  first_release.store(one, edit bytes)
  block.encode(first_release_ledger().label(0, 0), unpacked_shape(job), bytes, true)
}

test "a tape that the first release began is written as it would have been" {
  var ledger = first_release_ledger()
  one = goblin.made_up(1, 1)
  _ = append(edit ledger, 0, record.store_all([packed(one)], job.made_up_width()), true)
  expect Hardware.tapes[0] == [first_release_block(one)]
  expect read_goblins(ledger, 0, 0) == [:made_up(packed(one))]
}

test "an unpacked goblin who can't be in the census is damage" {
  one = goblin.made_up(1, 1)
  odd = each(
    goblin.Goblin { ..one, teeth: 99 },
    goblin.Goblin { ..one, name_start: 0 },
    goblin.Goblin { ..one, number: 1 << 24 },
  )

  Hardware.tapes[0].push(first_release_block(odd))
  expect read_goblins(first_release_ledger(), 0, 0) fails Damaged { drive: 0, index: 0 }
}
