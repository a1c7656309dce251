import ./fakes { FakeHardware, packed, plainly_sorted }
import ./hardware { Hardware }
import ./record

with Hardware = FakeHardware {}

const job = Job { goblins: 5, memory: 8, seed: 1 }

// Writes these goblins as the final tape, and returns those that the roll call reads from it.
fn called(goblins: [Goblin]) -> List<Goblin> {
  var ledger = Ledger { ..Ledger.new(job), stage: :finished }, visited = List<Goblin>()
  for block in goblins.chunks(2) {
    _ = tape.append(edit ledger, 0, record.store_all(block.map(packed), job.width()), false)
  }

  read_final_tape(ledger, next => visited.push(next))
  visited
}

test "the sorted census passes" { expect called(plainly_sorted(job)) == plainly_sorted(job) }

test "a goblin who's missing, repeated or out of place is noticed" {
  var goblins = plainly_sorted(job)
  at = each(0..4)
  expect called(goblins[..at] + goblins[at + 1..]) fails :missing(1)
  expect called(goblins[..at + 1] + goblins[at..4]) fails :out_of_order(_)
  goblins.swap(at, at + 1)
  expect called(goblins) fails :out_of_order(_)
}

test "a goblin who was altered, or isn't in this census, is noticed" {
  var goblins = plainly_sorted(job)
  goblins[0] = each(
    Goblin { ..goblins[0], teeth: (goblins[0].teeth + 1) % 48 },
    goblin.made_up(1, 0),
    goblin.made_up(1, 6),
  )
  expect called(goblins) fails :stranger(_)
}
