// Why the fast merge works. A cut is a place in each input. It's clean if every record before it
// has a lower tag than every record after it. The plain merge goes from one clean cut to the next,
// and the fast one finds the same cuts by other routes.
part of fast_merge

type Cut = [Int; 3]

// The inputs, each from the place of its first record up to the place after its last.
data Lanes { memory: Memory, width: Width, starts: Cut, ends: Cut }

spec fn tag_at(memory: Memory, place: Int) -> Int {
  opaque

  claim if 0 <= place < 1 << 16 { result % 0x1_0000 == place and 0 <= result < 1 << 64 }

  if 0 <= place < 1 << 16 { memory.load_le64(place + 8) / 0x1_0000 * 0x1_0000 + place } else { 0 }
}

// Whether the two places are a whole number of records apart.
spec fn is_in_step(width: Width, start: Int, place: Int) -> Bool {
  opaque

  (place - start) % width == 0
}

proof fn steps_from(width: Width, start: Int, place: Int, count: Int) {
  require is_in_step(width, start, place) or place == start
  claim is_in_step(width, start, place + count * width)
}

proof fn neighbours(width: Width, start: Int, place: Int) {
  require is_in_step(width, start, place)
  claim is_in_step(width, start, place + width) and is_in_step(width, start, place - width)
}

proof fn a_record_apart(width: Width, start: Int, low: Int, high: Int) {
  about is_in_step(width, start, low), is_in_step(width, start, high)
  claim if is_in_step(width, start, low) and is_in_step(width, start, high) and low < high {
    low + width <= high
  }
}

// Whether an input's tags rise, from the one before its start to the one at its end.
spec fn rises(memory: Memory, width: Width, start: Int, end: Int) -> Bool {
  opaque

  every high in start..end + 1 {
    every low in start - width..high {
      if is_in_step(width, start, low) and is_in_step(width, start, high) {
        tag_at(memory, low) < tag_at(memory, high)
      }
    }
  }
}

proof fn compare(memory: Memory, width: Width, start: Int, end: Int, low: Int, high: Int) {
  require rises(memory, width, start, end)
  require is_in_step(width, start, low), is_in_step(width, start, high)
  claim if start - width <= low < high <= end { tag_at(memory, low) < tag_at(memory, high) }
}

spec fn Lanes.has(self, rank: Int, place: Int) -> Bool {
  0 <= rank < 3
    and @starts[rank] <= place <= @ends[rank]
    and is_in_step(@width, @starts[rank], place)
}

// The lowest tag after the cut, and the highest before it.
spec fn Lanes.lowest(self, cut: Cut) -> Int {
  min(tag_at(@memory, cut[0]), min(tag_at(@memory, cut[1]), tag_at(@memory, cut[2])))
}

spec fn Lanes.highest(self, cut: Cut) -> Int {
  max(
    tag_at(@memory, cut[0] - @width),
    max(tag_at(@memory, cut[1] - @width), tag_at(@memory, cut[2] - @width)),
  )
}

spec fn Lanes.is_cut(self, cut: Cut) -> Bool {
  @has(0, cut[0]) and @has(1, cut[1]) and @has(2, cut[2])
}

spec fn Lanes.is_clean(self, cut: Cut) -> Bool { @is_cut(cut) and @highest(cut) < @lowest(cut) }

// Whether the inputs are apart, each rises, and what's on either side of them stays out of the
// merge.
spec fn Lanes.are_ready(self) -> Bool {
  @width <= 10
    and @width <= @starts[0]
    and @ends[0] + @width < @starts[1]
    and @ends[1] + @width < @starts[2]
    and @ends[2] < 1 << 16
    and rises(@memory, @width, @starts[0], @ends[0])
    and rises(@memory, @width, @starts[1], @ends[1])
    and rises(@memory, @width, @starts[2], @ends[2])
    and @is_clean(@starts)
    and @is_clean(@ends)
}

// How many bytes of records come before the cut.
spec fn Lanes.size_to(self, cut: Cut) -> Int {
  cut[0] + cut[1] + cut[2] - @starts[0] - @starts[1] - @starts[2]
}

// The cut once the plain merge has taken this many records.
spec fn Lanes.cut_after(self, count: Int) -> Cut {
  opaque

  decreases count

  if count <= 0 { return @starts }
  @moved(@cut_after(count - 1))
}

spec fn Lanes.moved(self, cut: Cut) -> Cut {
  if tag_at(@memory, cut[0]) == @lowest(cut) {
    [min(cut[0] + @width, @ends[0]), cut[1], cut[2]]
  } else if tag_at(@memory, cut[1]) == @lowest(cut) {
    [cut[0], min(cut[1] + @width, @ends[1]), cut[2]]
  } else {
    [cut[0], cut[1], min(cut[2] + @width, @ends[2])]
  }
}

proof fn one_place_on(lanes: Lanes, rank: Int, place: Int) {
  require lanes.are_ready(), lanes.has(rank, place)
  claim tag_at(lanes.memory, place - lanes.width) < tag_at(lanes.memory, place)
  claim if place < lanes.ends[rank] {
    lanes.has(rank, place + lanes.width)
      and tag_at(lanes.memory, place) < tag_at(lanes.memory, place + lanes.width)
      and tag_at(lanes.memory, place) <= tag_at(lanes.memory, lanes.ends[rank] - lanes.width)
  }

  spec (memory, width, start, end) =
    (lanes.memory, lanes.width, lanes.starts[rank], lanes.ends[rank])
  neighbours(width, start, place)
  neighbours(width, start, end)
}

proof fn a_move_stays_clean(lanes: Lanes, cut: Cut) {
  require lanes.are_ready(), lanes.is_clean(cut), lanes.size_to(cut) < lanes.size_to(lanes.ends)
  claim lanes.is_clean(lanes.moved(cut))
  claim lanes.highest(lanes.moved(cut)) == lanes.lowest(cut)

  one_place_on(lanes, 0, cut[0])
  one_place_on(lanes, 1, cut[1])
  one_place_on(lanes, 2, cut[2])
  the_lowest_is_inside(lanes, cut)
}

proof fn cuts_are_clean(lanes: Lanes, count: Int) {
  require lanes.are_ready(), 0 <= count, count * lanes.width <= lanes.size_to(lanes.ends)
  decreases count
  claim lanes.is_clean(lanes.cut_after(count))
  claim lanes.size_to(lanes.cut_after(count)) == count * lanes.width
  claim if count > 0 {
    lanes.cut_after(count) == lanes.moved(lanes.cut_after(count - 1))
  } else {
    lanes.cut_after(count) == lanes.starts
  }

  claim if count > 0 {
    lanes.highest(lanes.cut_after(count)) == lanes.lowest(lanes.cut_after(count - 1))
  }

  if count > 0 {
    cuts_are_clean(lanes, count - 1)
    a_move_stays_clean(lanes, lanes.cut_after(count - 1))
  }
}

// A clean cut can stand for the inputs' ends.
proof fn shortened(lanes: Lanes, cut: Cut) {
  require lanes.are_ready(), lanes.is_clean(cut)
  claim Lanes { ..lanes, ends: cut }.are_ready()
}

// A place is before a clean cut just if its tag is lower than those after the cut.
proof fn side_of(lanes: Lanes, cut: Cut, rank: Int, place: Int) {
  require lanes.are_ready(), lanes.is_clean(cut), lanes.has(rank, place)
  claim (place < cut[rank]) == (tag_at(lanes.memory, place) < lanes.lowest(cut))

  spec (memory, width, start, end) =
    (lanes.memory, lanes.width, lanes.starts[rank], lanes.ends[rank])
  neighbours(width, start, cut[rank])
  compare(memory, width, start, end, place, cut[rank] - width)
}

// Whether the first tag that's over the limit is among the `count` from this place on.
spec fn Lanes.brackets(self, rank: Int, place: Int, count: Int, limit: Int) -> Bool {
  @has(rank, place)
    and tag_at(@memory, place - @width) <= limit
    and limit < tag_at(@memory, min(place + count * @width - @width, @ends[rank]))
}

proof fn halving(lanes: Lanes, rank: Int, place: Int, half: Int, limit: Int, last: Int) {
  require lanes.are_ready(), limit < lanes.lowest(lanes.ends), half > 0
  require lanes.brackets(rank, place, 2 * half, limit)
  require last == min(place + half * lanes.width - lanes.width, lanes.ends[rank])
  claim lanes.brackets(
    rank,
    if tag_at(lanes.memory, last) <= limit { last + lanes.width } else { place },
    half,
    limit,
  )

  steps_from(lanes.width, lanes.starts[rank], place, half - 1)
}

// Whether the cut is `wanted` records short of the goal, and is past it in no input.
spec fn Lanes.is_short_of(self, cut: Cut, goal: Cut, wanted: Int) -> Bool {
  @is_cut(cut)
    and cut[0] <= goal[0]
    and cut[1] <= goal[1]
    and cut[2] <= goal[2]
    and wanted >= 0
    and @size_to(cut) + wanted * @width == @size_to(goal)
}

// The place of the last of the next `count` records in each input.
spec fn Lanes.probes(self, cut: Cut, count: Int) -> Cut {
  reach = (count - 1) * @width
  [min(cut[0] + reach, @ends[0]), min(cut[1] + reach, @ends[1]), min(cut[2] + reach, @ends[2])]
}

proof fn probing(lanes: Lanes, goal: Cut, rank: Int, place: Int, count: Int) {
  require lanes.are_ready(), lanes.is_clean(goal), lanes.has(rank, place), count > 0

  spec probe = min(place + (count - 1) * lanes.width, lanes.ends[rank])
  claim lanes.has(rank, probe)
  claim if tag_at(lanes.memory, probe) < lanes.lowest(goal) {
    place + count * lanes.width <= goal[rank] and lanes.has(rank, place + count * lanes.width)
  } else {
    goal[rank] <= place + (count - 1) * lanes.width
  }

  steps_from(lanes.width, lanes.starts[rank], place, count - 1)
  side_of(lanes, goal, rank, probe)
}

// Some input has a third of those that are wanted, so the lowest probe is among them.
proof fn taking_a_third(lanes: Lanes, cut: Cut, goal: Cut, wanted: Int, third: Int, next: Cut) {
  require lanes.are_ready(), lanes.is_clean(goal), lanes.is_short_of(cut, goal, wanted)
  require wanted > 0, third == (wanted + 2) / 3

  spec probes = lanes.probes(cut, third)

  require every rank in 0..3 {
    next[rank]
      == cut[rank]
        + if tag_at(lanes.memory, probes[rank]) == lanes.lowest(probes) {
          third * lanes.width
        } else {
          0
        }
  }

  claim lanes.is_short_of(next, goal, wanted - third)

  probing(lanes, goal, 0, cut[0], third)
  probing(lanes, goal, 1, cut[1], third)
  probing(lanes, goal, 2, cut[2], third)

  // If every input had less than a third, they wouldn't add up to those that are wanted.
  prove lanes.lowest(probes) < lanes.lowest(goal)
}

// Whether an end of the merge has these three tags, in the order that it would take them.
spec fn End.is_before(self, lanes: Lanes, cut: Cut) -> Bool {
  (a, b, c) =
    (tag_at(lanes.memory, cut[0]), tag_at(lanes.memory, cut[1]), tag_at(lanes.memory, cut[2]))
  @next == lanes.lowest(cut) % 0x1_0000
    and @third == max(a, max(b, c))
    and @second == median(a, b, c)
}

spec fn End.is_after(self, lanes: Lanes, cut: Cut) -> Bool {
  (a, b, c) = (
    tag_at(lanes.memory, cut[0] - lanes.width),
    tag_at(lanes.memory, cut[1] - lanes.width),
    tag_at(lanes.memory, cut[2] - lanes.width),
  )
  @next == lanes.highest(cut) % 0x1_0000
    and @third == min(a, min(b, c))
    and @second == median(a, b, c)
}

spec fn median(a: Int, b: Int, c: Int) -> Int { max(min(a, b), min(max(a, b), c)) }

// The place of the record that the plain merge takes after this many others.
spec fn Lanes.source(self, count: Int) -> Int { @lowest(@cut_after(count)) % 0x1_0000 }

spec fn Lanes.goblin_at(self, place: Int) -> Record {
  if 0 <= place < 1 << 16 {
    record.of_bytes(@memory[place + 16 - @width..place + 16])
  } else {
    record.before_all
  }
}

// A byte of the plain merge's output.
spec fn Lanes.merged_byte(self, at: Int) -> u8 {
  opaque

  @memory.get(@source(at / @width) + 16 - @width + at % @width) else 0
}

proof fn merged_bytes(lanes: Lanes, count: Int) {
  require count >= 0
  claim every at in count * lanes.width..count * lanes.width + lanes.width {
    lanes.memory.get(lanes.source(count) + 16 - lanes.width + at - count * lanes.width)
        is not some(byte)
      or lanes.merged_byte(at) == byte
  }
}

// The records of one input, up to a place.
spec fn Lanes.goblins_to(self, rank: Int, place: Int) -> [Record] {
  opaque

  if not (0 <= rank < 3 and 0 <= @starts[rank] <= place < 1 << 16) { return [] }
  all_in(@memory[@starts[rank] + 16 - @width..place + 16 - @width], @width)
}

spec fn Lanes.goblins_before(self, cut: Cut) -> [Record] {
  @goblins_to(0, cut[0]) + @goblins_to(1, cut[1]) + @goblins_to(2, cut[2])
}

proof fn one_more_goblin(lanes: Lanes, rank: Int, place: Int) {
  require lanes.are_ready(), lanes.has(rank, place)
  claim if place == lanes.starts[rank] { lanes.goblins_to(rank, place) == [] }
  claim if place < lanes.ends[rank] {
    lanes.goblins_to(rank, place + lanes.width)
      == lanes.goblins_to(rank, place) + [lanes.goblin_at(place)]
  }

  if place < lanes.ends[rank] {
    one_place_on(lanes, rank, place)
    spec (memory, width) = (lanes.memory, lanes.width)
    spec (start, middle) = (lanes.starts[rank] + 16 - width, place + 16 - width)
    prove memory[start..middle + width] == memory[start..middle] + memory[middle..middle + width]
    record.all_in_joined(memory[start..middle], memory[middle..middle + width], width)
  }
}

// Tags are in the order of their records.
proof fn tag_order(lanes: Lanes, one: Int, other: Int) {
  require lanes.width <= 10, 0 <= one < 1 << 16, 0 <= other < 1 << 16
  claim if record.comes_before(lanes.goblin_at(one), lanes.goblin_at(other)) {
    tag_at(lanes.memory, one) < tag_at(lanes.memory, other)
  }
}

// Whether these are the first records that the plain merge takes.
spec fn Lanes.gives(self, merged: [Record]) -> Bool {
  every at in 0..merged.size { merged[at] == @goblin_at(@source(at)) }
}

proof fn nothing_is_lost(lanes: Lanes, merged: [Record]) {
  require lanes.are_ready(),
    merged.size * lanes.width <= lanes.size_to(lanes.ends),
    lanes.gives(merged)
  decreases merged.size
  claim is_permutation(merged, lanes.goblins_before(lanes.cut_after(merged.size)))

  spec count = merged.size
  cuts_are_clean(lanes, count)
  cuts_are_clean(lanes, max(count - 1, 0))
  spec cut = lanes.cut_after(max(count - 1, 0))
  if count == 0 {
    one_more_goblin(lanes, 0, cut[0])
    one_more_goblin(lanes, 2, cut[2])
  } else {
    nothing_is_lost(lanes, merged[..count - 1])
    spec last = lanes.goblin_at(lanes.source(count - 1))
    prove merged == merged[..count - 1] + [last]
    a_move_takes_the_lowest(lanes, cut)
  }
}

proof fn a_move_takes_the_lowest(lanes: Lanes, cut: Cut) {
  require lanes.are_ready(), lanes.is_clean(cut), lanes.size_to(cut) < lanes.size_to(lanes.ends)
  claim is_permutation(
    lanes.goblins_before(lanes.moved(cut)),
    lanes.goblins_before(cut) + [lanes.goblin_at(lanes.lowest(cut) % 0x1_0000)],
  )

  the_lowest_is_inside(lanes, cut)
  one_more_goblin(lanes, 0, cut[0])
  one_more_goblin(lanes, 1, cut[1])
  one_more_goblin(lanes, 2, cut[2])
}

proof fn the_lowest_is_inside(lanes: Lanes, cut: Cut) {
  require lanes.are_ready(), lanes.is_clean(cut), lanes.size_to(cut) < lanes.size_to(lanes.ends)
  claim every rank in 0..3 {
    if tag_at(lanes.memory, cut[rank]) == lanes.lowest(cut) {
      cut[rank] + lanes.width <= lanes.ends[rank]
    }
  }

  one_place_on(lanes, 0, cut[0])
  one_place_on(lanes, 1, cut[1])
  one_place_on(lanes, 2, cut[2])
  prove lanes.lowest(cut) < lanes.lowest(lanes.ends)
}

// What it means for the output to have the plain merge's bytes.
proof fn a_whole_merge(lanes: Lanes, output: [u8], count: Int) {
  require lanes.are_ready(),
    count > 0,
    output.size == count * lanes.width,
    output.size == lanes.size_to(lanes.ends)
  require every at in 0..output.size { output[at] == lanes.merged_byte(at) }

  spec merged = all_in(output, lanes.width)
  claim merged.size == count
  claim is_permutation(merged, lanes.goblins_before(lanes.ends)) and merge.is_in_order(merged)
  claim merged[count - 1] == lanes.goblin_at(lanes.highest(lanes.ends) % 0x1_0000)

  prove every at in 0..count { merged[at] == lanes.goblin_at(lanes.source(at)) } by {
    one_record(lanes, output, at)
  }

  nothing_is_lost(lanes, merged)
  cuts_are_clean(lanes, count)
  prove lanes.cut_after(count) == lanes.ends
  prove every at in 1..count { merge.may_precede(merged[at - 1], merged[at]) } by {
    sources_are_in_order(lanes, at)
  }
}

proof fn one_record(lanes: Lanes, output: [u8], place: Int) {
  require lanes.are_ready(),
    0 <= place,
    (place + 1) * lanes.width <= output.size,
    output.size == lanes.size_to(lanes.ends)
  require every at in 0..output.size { output[at] == lanes.merged_byte(at) }
  claim all_in(output, lanes.width).get(place) == lanes.goblin_at(lanes.source(place))

  spec (width, source) = (lanes.width, lanes.source(place))
  merged_bytes(lanes, place)
  record.record_at(output, width, place)
  prove output[place * width..][..width] == lanes.memory[source + 16 - width..source + 16]
}

proof fn sources_are_in_order(lanes: Lanes, count: Int) {
  require lanes.are_ready(), 0 < count, count * lanes.width <= lanes.size_to(lanes.ends)
  claim merge.may_precede(
    lanes.goblin_at(lanes.source(count - 1)),
    lanes.goblin_at(lanes.source(count)),
  )

  cuts_are_clean(lanes, count)
  tag_order(lanes, lanes.source(count), lanes.source(count - 1))
}

proof fn whole_records(lanes: Lanes, cut: Cut) {
  require lanes.is_cut(cut)

  spec (width, starts) = (lanes.width, lanes.starts)
  spec (a, b, c) =
    ((cut[0] - starts[0]) / width, (cut[1] - starts[1]) / width, (cut[2] - starts[2]) / width)
  claim cut[0] == starts[0] + a * width
    and cut[1] == starts[1] + b * width
    and cut[2] == starts[2] + c * width
  claim lanes.size_to(cut) == (a + b + c) * width and lanes.size_to(cut) / width == a + b + c
}

spec fn Span.is_fenced(self, memory: Memory, width: Width) -> Bool {
  8 <= @start
    and @end(width) <= 1 << 16
    and (every at in @start - 8..@start { memory[at] == 0 })
    and (every at in @end(width) + width - 8..@end(width) + width { memory[at] == 0xff })
}

spec fn Lanes.holds(self, rank: Int, span: Span) -> Bool {
  0 <= rank < 3
    and @starts[rank] == span.start + @width - 16
    and @ends[rank] == @starts[rank] + span.count * @width
    and margin <= span.start
    and span.end(@width) <= 1 << 16
}

spec fn Lanes.holds_all(self, spans: [Span; 3]) -> Bool {
  @holds(0, spans[0]) and @holds(1, spans[1]) and @holds(2, spans[2])
}

proof fn a_goblin_of(lanes: Lanes, rank: Int, span: Span, place: Int) {
  require lanes.holds(rank, span), lanes.has(rank, place), place < lanes.ends[rank]

  spec index = (place - lanes.starts[rank]) / lanes.width
  claim place == lanes.starts[rank] + index * lanes.width and 0 <= index < span.count
  claim span.goblins(lanes.memory, lanes.width).size == span.count
  claim span.goblins(lanes.memory, lanes.width)[index] == lanes.goblin_at(place)

  spec (width, bytes) = (lanes.width, lanes.memory[span.start..span.end(lanes.width)])

  record.record_at(bytes, width, index)
}

// The tags of the fences are outside this range, and those of a run's records are inside it.
spec fn is_real(tag: Int) -> Bool { 0x1_0000 <= tag < (1 << 64) - 0x1_0000 }

proof fn a_real_tag(lanes: Lanes, rank: Int, span: Span, place: Int) {
  require lanes.width <= 10,
    lanes.holds(rank, span),
    record.is_run(span.goblins(lanes.memory, lanes.width))
  require lanes.has(rank, place), place < lanes.ends[rank]
  claim is_real(tag_at(lanes.memory, place))

  a_goblin_of(lanes, rank, span, place)
}

proof fn two_real_tags(lanes: Lanes, rank: Int, span: Span, low: Int, high: Int) {
  require lanes.width <= 10,
    lanes.holds(rank, span),
    record.is_run(span.goblins(lanes.memory, lanes.width))
  require lanes.has(rank, low), lanes.has(rank, high), low < high < lanes.ends[rank]
  claim tag_at(lanes.memory, low) < tag_at(lanes.memory, high)

  a_goblin_of(lanes, rank, span, low)
  a_goblin_of(lanes, rank, span, high)
  prove (low - lanes.starts[rank]) / lanes.width < (high - lanes.starts[rank]) / lanes.width

  record.rises_throughout(span.goblins(lanes.memory, lanes.width))
}

proof fn a_fenced_run_rises(lanes: Lanes, rank: Int, span: Span) {
  require lanes.width <= 10, lanes.holds(rank, span), span.is_fenced(lanes.memory, lanes.width)
  require record.is_run(span.goblins(lanes.memory, lanes.width))

  spec (memory, width, start, end) =
    (lanes.memory, lanes.width, lanes.starts[rank], lanes.ends[rank])
  claim rises(memory, width, start, end) and lanes.has(rank, start) and lanes.has(rank, end)
  claim tag_at(memory, start - width) < 0x1_0000 <= tag_at(memory, start)
  claim tag_at(memory, end - width) < (1 << 64) - 0x1_0000 <= tag_at(memory, end)

  prove every place in start..end {
    if is_in_step(width, start, place) { is_real(tag_at(memory, place)) }
  } by {
    a_real_tag(lanes, rank, span, place)
  }

  prove every high in start..end + 1 {
    every low in start - width..high {
      if is_in_step(width, start, low) and is_in_step(width, start, high) {
        tag_at(memory, low) < tag_at(memory, high)
      }
    }
  } by {
    if start <= low and high < end { two_real_tags(lanes, rank, span, low, high) }
  }
}

proof fn fenced_runs_are_ready(lanes: Lanes, spans: [Span; 3]) {
  require lanes.width <= 10, lanes.holds_all(spans), are_runs(lanes.memory, lanes.width, spans)
  require every rank in 0..3 { spans[rank].is_fenced(lanes.memory, lanes.width) }
  claim lanes.are_ready()

  a_fenced_run_rises(lanes, 0, spans[0])
  a_fenced_run_rises(lanes, 1, spans[1])
  a_fenced_run_rises(lanes, 2, spans[2])
}

// Whether this is the lowest tag that an input ends with.
spec fn Lanes.is_first_end(self, limit: Int) -> Bool {
  (any rank in 0..3 {
    @starts[rank] < @ends[rank] and limit == tag_at(@memory, @ends[rank] - @width)
  })
    and (every rank in 0..3 {
      @starts[rank] == @ends[rank] or limit <= tag_at(@memory, @ends[rank] - @width)
    })
}

proof fn the_first_end_is_inside(lanes: Lanes, limit: Int) {
  require lanes.are_ready(), lanes.is_first_end(limit)
  claim lanes.lowest(lanes.starts) <= limit < lanes.lowest(lanes.ends)

  one_place_on(lanes, 0, lanes.starts[0])
  one_place_on(lanes, 1, lanes.starts[1])
  one_place_on(lanes, 2, lanes.starts[2])
}

proof fn a_cut_at_the_first_end(lanes: Lanes, limit: Int, cut: Cut) {
  require lanes.is_cut(cut), lanes.lowest(lanes.starts) <= limit < lanes.lowest(cut)
  claim lanes.size_to(cut) > 0
}

proof fn an_earlier_cut(lanes: Lanes, later: Cut, cut: Cut) {
  require lanes.are_ready(), lanes.is_clean(later), Lanes { ..lanes, ends: later }.is_clean(cut)
  claim lanes.is_clean(cut) and lanes.highest(cut) <= lanes.highest(later)

  prove every rank in 0..3 {
    tag_at(lanes.memory, cut[rank] - lanes.width) <= tag_at(lanes.memory, later[rank] - lanes.width)
  } by {
    neighbours(lanes.width, lanes.starts[rank], cut[rank])
    compare(
      lanes.memory,
      lanes.width,
      lanes.starts[rank],
      lanes.ends[rank],
      cut[rank] - lanes.width,
      later[rank] - lanes.width,
    )
  }
}

// What a cut takes from one input, and that the last goblin before the cut leads the rest of it.
proof fn taken_from(lanes: Lanes, rank: Int, span: Span, limit: Int, cut: Cut, taken: Size) {
  require lanes.are_ready(), lanes.holds(rank, span), lanes.is_first_end(limit)
  require lanes.is_clean(cut), lanes.highest(cut) <= limit
  require cut[rank] == lanes.starts[rank] + taken * lanes.width

  spec (input, last) = (span.goblins(lanes.memory, lanes.width), lanes.highest(cut) % 0x1_0000)
  claim taken <= input.size
    and input[..taken] == Lanes { ..lanes, ends: cut }.goblins_to(rank, cut[rank])
  claim merge.leads_rest(lanes.goblin_at(last), input, taken)

  spec (width, start, end) = (lanes.width, lanes.starts[rank], lanes.ends[rank])
  spec bytes = lanes.memory[span.start..span.end(width)]
  record.all_in_part(bytes, width, 0, taken)
  prove bytes[0 * width..taken * width] == lanes.memory[start + 16 - width..cut[rank] + 16 - width]
  if span.count > 0 {
    spec index = min(taken, span.count - 1)
    spec next = start + index * width
    prove (next - start) / width == index
      and next < end
      and next == if taken < span.count { cut[rank] } else { end - width }

    a_goblin_of(lanes, rank, span, next)
    tag_order(lanes, next, last)
  }
}

proof fn it_is_a_merge(
  lanes: Lanes,
  spans: [Span; 3],
  limit: Int,
  cut: Cut,
  taken: [Size; 3],
  output: [u8],
) {
  require lanes.are_ready(), lanes.holds_all(spans), lanes.is_first_end(limit)
  require lanes.is_clean(cut), lanes.highest(cut) <= limit, 0 < output.size == lanes.size_to(cut)
  require every rank in 0..3 { cut[rank] == lanes.starts[rank] + taken[rank] * lanes.width }
  require every at in 0..output.size { output[at] == Lanes { ..lanes, ends: cut }.merged_byte(at) }

  spec (memory, width) = (lanes.memory, lanes.width)
  claim merge.is_merge(
    [
      spans[0].goblins(memory, width),
      spans[1].goblins(memory, width),
      spans[2].goblins(memory, width),
    ],
    taken,
    all_in(output, width),
  )

  shortened(lanes, cut)
  a_whole_merge(Lanes { ..lanes, ends: cut }, output, taken[0] + taken[1] + taken[2])
  taken_from(lanes, 0, spans[0], limit, cut, taken[0])
  taken_from(lanes, 1, spans[1], limit, cut, taken[1])
  taken_from(lanes, 2, spans[2], limit, cut, taken[2])
}

pub proof fn the_rest_of(span: Span, memory: Memory, width: Width, taken: Size) {
  require span.end(width) <= memory_size,
    taken <= span.goblins(memory, width).size or taken <= span.count

  spec rest = Span { start: span.start + taken * width, count: span.count - taken }
  claim span.goblins(memory, width).size == span.count
  claim rest.goblins(memory, width) == span.goblins(memory, width)[taken..]
    and rest.end(width) == span.end(width)
  claim if record.is_run(span.goblins(memory, width)) { record.is_run(rest.goblins(memory, width)) }

  spec bytes = memory[span.start..span.end(width)]
  record.all_in_part(bytes, width, taken, span.count)
}
