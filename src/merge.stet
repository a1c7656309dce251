// The plain merge of made-up goblins, and the spec of a merge, which fast_merge is proved to meet.
// `merge_buffers` itself only runs for a census of 2^32 goblins or more, whose numbers are too wide
// for the fast merge.
import ./record { Record }

// Moves goblins from the fronts of three sorted buffers to `output`, in order, and returns how many
// it took from each. A buffer is empty if its tape has no part in this run. It stops when `output`
// is full, or as soon as it empties a buffer, since that tape's next block may have to come next.
pub fn merge_buffers(
  a: [Record],
  b: [Record],
  c: [Record],
  capacity: Size,
  edit output: List<Record>,
) -> [Size; 3] {
  require a.size + b.size + c.size > 0, output.size < capacity

  // Each goblin that it takes is added to the output once, and it always takes at least one.
  claim result[0] <= a.size and result[1] <= b.size and result[2] <= c.size
  claim is_permutation(output, old output + a[..result[0]] + b[..result[1]] + c[..result[2]])
  claim (old output).size < output.size <= capacity

  // An output that was in order stays so, and nothing that's left should have gone before it.
  claim if can_follow(old output, a, 0)
      and can_follow(old output, b, 0)
      and can_follow(old output, c, 0) {
    can_follow(output, a, result[0])
      and can_follow(output, b, result[1])
      and can_follow(output, c, result[2])
  }

  // It doesn't go past the end of a buffer, whose tape's next block may have to come next.
  claim if (old output).is_empty() and is_in_order(a) and is_in_order(b) and is_in_order(c) {
    is_merge([a, b, c], result, output)
  }

  spec was_in_order =
    can_follow(output, a, 0) and can_follow(output, b, 0) and can_follow(output, c, 0)
  var i: Size = 0, j: Size = 0, k: Size = 0
  while output.size < capacity {
    invariant (i < a.size or i == 0) and (j < b.size or j == 0) and (k < c.size or k == 0)
    invariant output.size == (old output).size + i + j + k <= capacity
    invariant is_permutation(output, old output + a[..i] + b[..j] + c[..k])
    invariant if was_in_order {
      can_follow(output, a, i) and can_follow(output, b, j) and can_follow(output, c, k)
    }

    if i < a.size and leads(a[i], b, j) and leads(a[i], c, k) {
      output.push(a[i])
      i += 1
      if i == a.size { break }
    } else if j < b.size and leads(b[j], c, k) {
      output.push(b[j])
      j += 1
      if j == b.size { break }
    } else {
      output.push(c[k])
      k += 1
      if k == c.size { break }
    }
  }

  [i, j, k]
}

// Whether `merged` is the start of what merging the inputs gives, whatever follows each on its
// tape. It has each goblin that was taken exactly once, has at least one, and is in order.
pub spec fn is_merge(inputs: [[Record]; 3], taken: [Size; 3], merged: [Record]) -> Bool {
  taken[0] <= inputs[0].size
    and taken[1] <= inputs[1].size
    and taken[2] <= inputs[2].size
    and merged.size > 0
    and merged.size == taken[0] + taken[1] + taken[2]
    and is_permutation(
      merged,
      inputs[0][..taken[0]] + inputs[1][..taken[1]] + inputs[2][..taken[2]],
    )
    and is_in_order(merged)
    and every rank in 0..3 {
      leads_rest(merged[merged.size - 1], inputs[rank], taken[rank])
    }
}

// Whether the goblin may go before what's left of an input, or before its next block if nothing is.
pub spec fn leads_rest(goblin: Record, input: [Record], taken: Size) -> Bool {
  input.size == 0 or may_precede(goblin, input[min(taken, input.size - 1)])
}

// Whether the output, followed by the buffer from `at` on, is in order.
spec fn can_follow(output: [Record], buffer: [Record], at: Int) -> Bool {
  is_in_order(output)
    and is_in_order(buffer)
    and (output.size == 0
      or at >= buffer.size
      or at < 0
      or may_precede(output[output.size - 1], buffer[at]))
}

pub spec fn is_in_order(goblins: [Record]) -> Bool {
  every at in 1..goblins.size { may_precede(goblins[at - 1], goblins[at]) }
}

pub spec fn may_precede(one: Record, other: Record) -> Bool {
  (one.name, one.number) <= (other.name, other.number)
}

// Whether the goblin may go before what's left of the buffer.
inline fn leads(goblin: Record, buffer: [Record], at: Size) -> Bool {
  at >= buffer.size or not buffer[at].precedes(goblin)
}
