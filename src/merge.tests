import ./fakes { packed }
import ./goblin

fn in_census_order(goblins: [Record]) -> List<Record> {
  goblins.sorted_by(one => (one.goblin().name(), one.number))
}

// Goblins with the same number are the same goblin, so the buffers often tie.
fn buffer_of(numbers: [u8]) -> List<Record> {
  in_census_order(numbers.map(number => packed(goblin.made_up(1, number))))
}

test "a merge is the start of what a plain sort gives" (
  a: List<u8>,
  b: List<u8>,
  c: List<u8>,
  room: u8,
) {
  buffers = [buffer_of(a), buffer_of(b), buffer_of(c)]
  everyone = buffers[0] + buffers[1] + buffers[2]
  if everyone.is_empty() { return }

  var output = List<Record>()
  taken = merge_buffers(buffers[0], buffers[1], buffers[2], Int(room) + 1, edit output)
  expect output == in_census_order(everyone)[..taken.sum()]
  expect output
    == in_census_order(buffers[0][..taken[0]] + buffers[1][..taken[1]] + buffers[2][..taken[2]])

  emptied = [0, 1, 2].count(rank => 0 < taken[rank] == buffers[rank].size)
  expect emptied == 1 or (emptied == 0 and output.size == Int(room) + 1)
}

test "it waits for the next block of a buffer that it has emptied" {
  goblins = buffer_of([1, 2, 3, 4])
  var output = List<Record>()
  expect merge_buffers([goblins[0], goblins[2]], [], [goblins[1], goblins[3]], 9, edit output)
    == [2, 0, 1]
  expect output == goblins[..3]
}
