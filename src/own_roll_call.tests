import system { FakeDisk }
import ./fakes { FakeHardware }
import ./hardware { Hardware }
import ./own_fakes { census_of, job_for }

with Hardware = FakeHardware {}, Fs, Disk, FileInfo, FileControl = FakeDisk.new()

// The file has these in the order of their places. Two are the same line.
const by_age: List<(u64, Text)> = [
  (3, "Zog\t5\tRatchet\tlurker\t7\t3\t1"),
  (0, "Nib\t3\tRatchet\tlurker\t9\t6\t6"),
  (4, "Nib\t3\tRatchet\tlurker\t9\t6\t6"),
  (2, "Snag\t1\tRatchet\tlurker\t9\t2\t2"),
  (1, "Ash\t50\tRatchet\tlurker\t10\t5\t5"),
]

// Writes these goblins as the final tape, and returns the lines that the roll call gives from it.
fn called(goblins: [(u64, Text)]) -> List<Text> {
  job = job_for(census_of(by_age.sorted().map(one => one.1)), 8, :age)
  var ledger = Ledger { ..Ledger.new(job), stage: :finished }, lines = List<Text>()
  for block in goblins.chunks(job.capacity()) {
    var records = List<u8>()
    for (place, line) in block { own_record.add(place, line, job.record_size(), edit records) }
    _ = tape.append(edit ledger, 0, records, false)
  }

  _ = call(ledger, job.own else panic("it has a file"), line => lines.push(line.utf8_lossy()))
  lines
}

test "the sorted census passes" { expect called(by_age) == by_age.map(one => one.1) }

test "a goblin who's missing, repeated or out of place is noticed, even among twins" {
  var goblins = by_age
  at = each(0..4)
  expect called(goblins[..at + each(0, 1)] + goblins[at + 2..]) fails :missing(_)
  expect called(goblins[..at + 1] + goblins[at..each(4, 5)]) fails :out_of_order(_)
  goblins.swap(at, at + 1)
  expect called(goblins) fails :out_of_order(_)
}

test "a goblin who was altered is noticed, though the order and the count are right" {
  var goblins = copy by_age
  match each(0..6) {
    0 => goblins[0].1 = goblins[0].1.replace("lurker", "lurked")
    1 => goblins[0].1 = goblins[0].1.replace("7", "07")
    2 => goblins[0].0 = 9
    3 => goblins[2].1 = goblins[3].1.replace("1", "0")
    4 => (goblins[0].0, goblins[4].0) = (1, 3)
    else => goblins.push((5, goblins[4].1))
  }

  expect called(goblins) fails :altered
}

test "a line that no census could have is damage, and isn't given out" {
  line = each("", "Ash\t50", "\u{1b}[m\t50\tRatchet\tlurker\t10\t5\t5")
  expect called(by_age[..4] + [(u64(1), copy line)]) fails tape.Damaged { drive: 0, index: 2 }
}
