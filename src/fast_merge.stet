// The inner loop of a merge of made-up goblins. It does what merge.stet does, straight from the
// bytes of the records, and with no branch on them.
//
// It first counts how many records each input gives. It then merges those from both ends at once,
// since the processor can work on one end while it waits for a load at the other.
part proofs/fast_merge

import ./block
import ./merge
import ./record { Record, Width, all_in }

// A record's place is where the 16 bytes that end with it begin.
type Place = Int where 0 <= it < 1 << 16

// This is enough to load a record from any place, so that loads need no guards.
pub const memory_size = (1 << 16) + 32

pub type Memory = [u8; memory_size]

// The merge may overwrite this many bytes on each side of an input.
pub const margin = 16

// Where an input's sorted records are in memory.
pub data Span { start: Size, count: Size } where count <= block.max_capacity

pub fn Span.records(self, memory: Memory, width: Width) -> [u8] {
  memory[@start..][..@count * width]
}

// What's left of the span once its first records have been taken.
pub fn Span.without(self, taken: Size, width: Width) -> Span {
  Span { start: @start + taken * width, count: @count - taken }
}

// The records of a span, or none if it isn't inside memory.
pub spec fn Span.goblins(self, memory: Memory, width: Width) -> [Record] {
  if @end(width) > memory_size { [] } else { all_in(memory[@start..@end(width)], width) }
}

pub spec fn Span.end(self, width: Width) -> Int { @start + @count * width }

// Whether the spans are in order in memory, each with its margins.
pub spec fn are_apart(width: Width, spans: [Span; 3]) -> Bool {
  margin <= spans[0].start
    and spans[0].end(width) + 2 * margin <= spans[1].start
    and spans[1].end(width) + 2 * margin <= spans[2].start
    and spans[2].end(width) <= 1 << 16
}

pub spec fn are_runs(memory: Memory, width: Width, spans: [Span; 3]) -> Bool {
  are_apart(width, spans)
    and every rank in 0..3 { record.is_run(spans[rank].goblins(memory, width)) }
}

pub spec fn are_intact(was: Memory, memory: Memory, width: Width, spans: [Span; 3]) -> Bool {
  are_apart(width, spans) and every rank in 0..3 {
    memory[spans[rank].start..spans[rank].end(width)]
      == was[spans[rank].start..spans[rank].end(width)]
  }
}

// Whether `output` has gained a merge of the spans, of up to `room` records, and is otherwise as it
// was.
pub spec fn adds_merge(
  memory: Memory,
  width: Width,
  spans: [Span; 3],
  room: Size,
  taken: [Size; 3],
  was: [u8],
  output: [u8],
) -> Bool {
  count = taken[0] + taken[1] + taken[2]
  inputs = [
    spans[0].goblins(memory, width),
    spans[1].goblins(memory, width),
    spans[2].goblins(memory, width),
  ]
  count <= room
    and output.size == was.size + count * width
    and output[..was.size] == was
    and merge.is_merge(inputs, taken, all_in(output[was.size..], width))
}

// Adds up to `room` records to `output`, and returns how many it took from each input. It stops
// early if it empties one. The inputs are in memory in the order of `spans`.
pub fn merge_spans(
  edit memory: Memory,
  width: Width,
  spans: [Span; 3],
  room: Size,
  edit output: List<u8>,
) -> [Size; 3] {
  require room > 0, spans[0].count + spans[1].count + spans[2].count > 0
  proved require are_runs(memory, width, spans)
  claim are_intact(old memory, memory, width, spans)
  claim adds_merge(old memory, width, spans, room, result, old output, output)

  // A tag has room for a name and a number of four bytes. The literals give a copy for each width.
  match width {
    9 => merge_by_tags(edit memory, 9, spans, room, edit output)
    10 => merge_by_tags(edit memory, 10, spans, room, edit output)
    else => merge_plainly(memory, width, spans, room, edit output)
  }
}

fn merge_plainly(
  memory: Memory,
  width: Width,
  spans: [Span; 3],
  room: Size,
  edit output: List<u8>,
) -> [Size; 3] {
  proved require are_runs(memory, width, spans), room > 0
  claim adds_merge(memory, width, spans, room, result, old output, output)

  a = spans[0].first_records(memory, width, room)
  b = spans[1].first_records(memory, width, room)
  c = spans[2].first_records(memory, width, room)
  var merged = List<Record>()
  taken = merge.merge_buffers(a, b, c, room, edit merged)
  proof permutation_all(
    merged,
    a[..taken[0]] + b[..taken[1]] + c[..taken[2]],
    one => one.fits(width),
  )
  bytes = record.store_all(merged, width)
  output.extend(bytes)
  prove output[(old output).size..] == bytes
  prove all_in(bytes, width) == merged
  prove a[..taken[0]] == spans[0].goblins(memory, width)[..taken[0]]
  prove b[..taken[1]] == spans[1].goblins(memory, width)[..taken[1]]
  prove c[..taken[2]] == spans[2].goblins(memory, width)[..taken[2]]
  taken
}

fn Span.first_records(self, memory: Memory, width: Width, most: Size) -> List<Record> {
  proved require @end(width) <= memory_size, record.is_run(@goblins(memory, width))
  claim result == @goblins(memory, width)[..min(@count, most)]
  claim merge.is_in_order(result) and result.all(one => one.fits(width))

  record.load_all(memory[@start..][..min(@count, most) * width], width)
}

// The last eight bytes of a record, which have all that it's sorted by.
inline fn key(memory: Memory, place: Place) -> u64 { memory.load_le64(place + 8) }

// A tag sorts as its record does, and says where that is.
inline fn tag(memory: Memory, place: Place) -> u64 {
  claim result == tag_at(memory, place)

  (key(memory, place) & ~u64(0xffff)) | u64(place)
}

inline fn place_of(tag: u64) -> Place {
  claim result == tag % 0x1_0000

  Int(tag & 0xffff)
}

inline fn merge_by_tags(
  edit memory: Memory,
  width: Width,
  spans: [Span; 3],
  room: Size,
  edit output: List<u8>,
) -> [Size; 3] {
  proved require width <= 10, are_runs(memory, width, spans)
  proved require room > 0, spans[0].count + spans[1].count + spans[2].count > 0
  claim are_intact(old memory, memory, width, spans)
  claim adds_merge(old memory, width, spans, room, result, old output, output)

  starts = [spans[0].first_place(width), spans[1].first_place(width), spans[2].first_place(width)]
  ends = [
    starts[0] + spans[0].count * width,
    starts[1] + spans[1].count * width,
    starts[2] + spans[2].count * width,
  ]
  fence(edit memory, width, spans)
  spec lanes = Lanes { memory, width, starts, ends }
  proof fenced_runs_are_ready(lanes, spans)

  // The merge can't go past the end of an input.
  var limit = u64.max_value()
  if spans[0].count > 0 { limit = tag(memory, ends[0] - width) }
  if spans[1].count > 0 { limit = min(limit, tag(memory, ends[1] - width)) }
  if spans[2].count > 0 { limit = min(limit, tag(memory, ends[2] - width)) }
  prove lanes.is_first_end(limit)
  proof the_first_end_is_inside(lanes, limit)

  var stops = ends_up_to(memory, width, starts, ends, limit)
  var size = stops[0] + stops[1] + stops[2] - starts[0] - starts[1] - starts[2]
  proof a_cut_at_the_first_end(lanes, limit, stops)
  proof shortened(lanes, stops)
  if size > room * width {
    spec whole = stops
    stops = ends_of_lowest(memory, width, starts, stops, room)
    size = room * width
    proof an_earlier_cut(lanes, whole, stops)
  }

  prove lanes.is_clean(stops)
    and lanes.highest(stops) <= limit
    and size == lanes.size_to(stops)
    and 0 < size <= room * width
  output.grow_by(size, 0)
  edit added = output[output.size - size..]
  merge_ranges(memory, width, starts, stops, edit added)
  proof whole_records(lanes, stops)
  taken: [Size; 3] = [
    (stops[0] - starts[0]) / width,
    (stops[1] - starts[1]) / width,
    (stops[2] - starts[2]) / width,
  ]
  proof it_is_a_merge(lanes, spans, limit, stops, taken, output[(old output).size..])
  taken
}

inline fn Span.first_place(self, width: Width) -> Int { @start + width - 16 }

// Puts each input between a key that's below all others and one that's above them.
inline fn fence(edit memory: Memory, width: Width, spans: [Span; 3]) {
  proved require width <= 10, are_apart(width, spans)
  claim are_intact(old memory, memory, width, spans)
  claim every rank in 0..3 { spans[rank].is_fenced(memory, width) }

  for rank in 0..3 {
    memory.store_le64(spans[rank].start - 8, 0)
    memory.store_le64(spans[rank].start + spans[rank].count * width + width - 8, u64.max_value())
  }
}

// Searches the three inputs side by side, for the end of the records whose tags are within `limit`.
inline fn ends_up_to(
  memory: Memory,
  width: Width,
  starts: [Int; 3],
  ends: [Int; 3],
  limit: u64,
) -> [Int; 3] {
  spec lanes = Lanes { memory, width, starts, ends }
  proved require lanes.are_ready(), lanes.highest(starts) <= limit < lanes.lowest(ends)
  claim lanes.is_cut(result) and lanes.highest(result) <= limit < lanes.lowest(result)

  longest = max(ends[0] - starts[0], max(ends[1] - starts[1], ends[2] - starts[2])) / width
  var found = starts
  prove every rank in 0..3 {
    ends[rank] == starts[rank] + (ends[rank] - starts[rank]) / width * width
  } by {
    prove is_in_step(width, starts[rank], ends[rank])
  }

  for bit in reverse 0..longest.bit_width() {
    invariant every rank in 0..3 { lanes.brackets(rank, found[rank], 1 << bit, limit) }

    for rank in 0..3 {
      invariant every other in 0..3 {
        lanes.brackets(other, found[other], if other < rank { 1 << bit } else { 2 << bit }, limit)
      }

      last = min(found[rank] + (width << bit) - width, ends[rank])
      proof halving(lanes, rank, found[rank], 1 << bit, limit, last)
      found[rank] = if tag(memory, last) <= limit { last + width } else { found[rank] }
    }
  }

  found
}

// Returns where the lowest `count` records end in each input. If the next third of those that are
// still wanted is tried in each, the lowest of the three is sure to be among them.
inline fn ends_of_lowest(
  memory: Memory,
  width: Width,
  starts: [Int; 3],
  ends: [Int; 3],
  count: Size,
) -> [Int; 3] {
  spec lanes = Lanes { memory, width, starts, ends }
  proved require lanes.are_ready(), count * width <= lanes.size_to(ends)
  claim lanes.is_clean(result) and lanes.size_to(result) == count * width

  spec goal = lanes.cut_after(count)
  proof cuts_are_clean(lanes, count)
  var found = starts, wanted = count
  while wanted > 0 {
    invariant lanes.is_short_of(found, goal, wanted)

    third = (wanted + 2) / 3
    spec was = found
    var tags = [u64(0); 3]
    for rank in 0..3 {
      tags[rank] = tag(memory, min(found[rank] + (third - 1) * width, ends[rank]))
    }

    lowest = min(tags[0], min(tags[1], tags[2]))
    for rank in 0..3 { found[rank] += Int(tags[rank] == lowest) * third * width }

    proof taking_a_third(lanes, was, goal, wanted, third, found)
    wanted -= third
  }

  found
}

inline fn in_order(a: u64, b: u64, c: u64) -> (u64, u64, u64) {
  (low, high) = (min(a, b), max(a, b))
  (min(low, c), max(low, min(high, c)), max(high, c))
}

// One end of a merge: the place of the record that goes next, and the tags of the other two inputs'
// records in the order that they would.
type End { next: Place, second: u64, third: u64 }

inline fn End.go_forward(
  edit self,
  memory: Memory,
  width: Width,
  lanes: ProofOnly<Lanes>,
  taken: ProofOnly<Int>,
) {
  proved require lanes.memory == memory and lanes.width == width and lanes.are_ready()
  proved require 0 <= taken and (taken + 1) * width <= lanes.size_to(lanes.ends)
  proved require @is_before(lanes, lanes.cut_after(taken))
  claim @is_before(lanes, lanes.cut_after(taken + 1))

  proof cuts_are_clean(lanes, taken)
  proof cuts_are_clean(lanes, taken + 1)
  proof the_lowest_is_inside(lanes, lanes.cut_after(taken))
  after: Place = @next + width
  stays = tag(memory, after) < @second
  loser = if stays { @second } else { tag(memory, after) }
  @next = if stays { after } else { place_of(@second) }
  (@second, @third) = if loser < @third { (loser, @third) } else { (@third, loser) }
}

inline fn End.go_back(
  edit self,
  memory: Memory,
  width: Width,
  lanes: ProofOnly<Lanes>,
  taken: ProofOnly<Int>,
) {
  proved require lanes.memory == memory and lanes.width == width and lanes.are_ready()
  proved require 0 < taken and taken * width <= lanes.size_to(lanes.ends)
  proved require @is_after(lanes, lanes.cut_after(taken))
  claim @is_after(lanes, lanes.cut_after(taken - 1))

  proof cuts_are_clean(lanes, taken)
  proof cuts_are_clean(lanes, taken - 1)
  proof the_lowest_is_inside(lanes, lanes.cut_after(taken - 1))
  before: Place = @next - width
  yields = tag(memory, before) < @second
  loser = if yields { tag(memory, before) } else { @second }
  @next = if yields { place_of(@second) } else { before }
  (@second, @third) = if loser < @third { (@third, loser) } else { (loser, @third) }
}

// Fills `output` with the records from `starts` up to `stops`.
inline fn merge_ranges(
  memory: Memory,
  width: Width,
  starts: [Int; 3],
  stops: [Int; 3],
  edit output: [u8],
) {
  spec lanes = Lanes { memory, width, starts, ends: stops }
  proved require lanes.are_ready(), output.size == lanes.size_to(stops), output.size > 0
  claim every at in 0..output.size { output[at] == lanes.merged_byte(at) }

  spec count = output.size / width
  proof cuts_are_clean(lanes, count)
  prove lanes.cut_after(count) == stops
  (a, b, c) = in_order(tag(memory, starts[0]), tag(memory, starts[1]), tag(memory, starts[2]))
  (z, y, x) = in_order(
    tag(memory, stops[0] - width),
    tag(memory, stops[1] - width),
    tag(memory, stops[2] - width),
  )
  var front = End { next: place_of(a), second: b, third: c }
  var back = End { next: place_of(x), second: y, third: z }

  // It's quickest to copy 16 bytes. The excess falls in the middle, which is filled last.
  pairs = (output.size / width - 1) / 2
  for pair in 0..pairs {
    // Each end is where the plain merge would be, and what's behind each is already right.
    invariant front.is_before(lanes, lanes.cut_after(pair))
    invariant back.is_after(lanes, lanes.cut_after(count - pair))
    invariant every at in 0..output.size {
      pair * width <= at < (count - pair) * width or output[at] == lanes.merged_byte(at)
    }

    // There are three records still to fill, so neither copy's excess reaches the other's record.
    prove (pair + 3) * width <= (count - pair) * width
    proof cuts_are_clean(lanes, count - pair)
    proof merged_bytes(lanes, pair)
    proof merged_bytes(lanes, count - pair - 1)
    output[pair * width..][..16].copy_from(memory[front.next + 16 - width..][..16])
    front.go_forward(memory, width, proof_only(lanes), proof_only(pair))
    output[output.size - pair * width - 16..][..16].copy_from(memory[back.next..][..16])
    back.go_back(memory, width, proof_only(lanes), proof_only(count - pair))
  }

  prove (count - pairs) * width == (pairs + 1) * width
    or (count - pairs) * width == (pairs + 2) * width
  proof cuts_are_clean(lanes, count - pairs)
  proof merged_bytes(lanes, pairs)
  proof merged_bytes(lanes, count - pairs - 1)
  output[pairs * width..][..width].copy_from(memory[front.next + 16 - width..][..width])
  output[..output.size - pairs * width].last_items(width)
    .copy_from(memory[back.next + 16 - width..][..width])
}
