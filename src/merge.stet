// The inner loop of a merge phase.
import ./goblin { Goblin }

// Moves goblins from the fronts of three sorted buffers to `output`, in order, and returns how many
// it took from each. A buffer is empty if its tape has no part in this run. It stops when `output`
// is full, or as soon as it empties a buffer, since that tape's next block may have to come next.
pub fn merge_buffers(
  a: [Goblin],
  b: [Goblin],
  c: [Goblin],
  capacity: Size,
  edit output: List<Goblin>,
) -> [Size; 3] {
  require a.size + b.size + c.size > 0, output.size < capacity

  var i: Size = 0, j: Size = 0, k: Size = 0
  while output.size < capacity {
    if i < a.size and leads(a[i], b, j) and leads(a[i], c, k) {
      output.push(a[i])
      i += 1
      if i == a.size { break }
    } else if j < b.size and leads(b[j], c, k) {
      output.push(b[j])
      j += 1
      if j == b.size { break }
    } else {
      output.push(c[k])
      k += 1
      if k == c.size { break }
    }
  }

  [i, j, k]
}

// Whether the goblin may go before what's left of the buffer.
inline fn leads(goblin: Goblin, buffer: [Goblin], at: Size) -> Bool {
  at >= buffer.size or not buffer[at].precedes(goblin)
}
