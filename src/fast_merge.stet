// Does what merge.stet does, straight from the bytes of the records, and with no branch on them.
//
// It first counts how many records each input gives. It then merges those from both ends at once,
// since the processor can work on one end while it waits for a load at the other.
import ./block
import ./merge
import ./record { Width }

// A record's place is where the 16 bytes that end with it begin.
type Place = Int where 0 <= it < 1 << 16

// This is enough to load a record from any place, so that loads need no guards.
pub const memory_size = (1 << 16) + 32

pub type Memory = [u8; memory_size]

// The merge may overwrite this many bytes on each side of an input.
pub const margin = 16

// Where an input's sorted records are in memory.
pub data Span { start: Size, count: Size } where count <= block.max_capacity

pub fn Span.records(self, memory: Memory, width: Width) -> [u8] {
  memory[@start..][..@count * width]
}

// Adds up to `room` records to `output`, and returns how many it took from each input. It stops
// early if it empties one. The inputs are in memory in the order of `spans`.
pub fn merge_spans(
  edit memory: Memory,
  width: Width,
  spans: [Span; 3],
  room: Size,
  edit output: List<u8>,
) -> [Size; 3] {
  require room > 0, spans[0].count + spans[1].count + spans[2].count > 0

  // A tag has room for a name and a number of four bytes. The literals give a copy for each width.
  match width {
    9 => merge_by_tags(edit memory, 9, spans, room, edit output)
    10 => merge_by_tags(edit memory, 10, spans, room, edit output)
    else => merge_plainly(memory, width, spans, room, edit output)
  }
}

fn merge_plainly(
  memory: Memory,
  width: Width,
  spans: [Span; 3],
  room: Size,
  edit output: List<u8>,
) -> [Size; 3] {
  inputs =
    spans.map(span => record.load_all(span.records(memory, width).first_items(room * width), width))
  var merged = List<record.Record>()
  taken = merge.merge_buffers(inputs[0], inputs[1], inputs[2], room, edit merged)
  output.extend(record.store_all(merged, width))
  taken
}

// The last eight bytes of a record, which have all that it's sorted by.
inline fn key(memory: Memory, place: Place) -> u64 { memory.load_le64(place + 8) }

// A tag sorts as its record does, and says where that is.
inline fn tag(memory: Memory, place: Place) -> u64 {
  (key(memory, place) & ~u64(0xffff)) | u64(place)
}

inline fn place_of(tag: u64) -> Place { Int(tag & 0xffff) }

inline fn merge_by_tags(
  edit memory: Memory,
  width: Width,
  spans: [Span; 3],
  room: Size,
  edit output: List<u8>,
) -> [Size; 3] {
  // Each input is put between a key that's below all others and one that's above them.
  var starts = [0; 3], ends = [0; 3], limit = u64.max_value()
  for rank in 0..3 {
    starts[rank] = spans[rank].start + width - 16
    ends[rank] = starts[rank] + spans[rank].count * width
    memory.store_le64(starts[rank] - width + 8, 0)
    memory.store_le64(ends[rank] + 8, u64.max_value())
    if spans[rank].count > 0 { limit = min(limit, tag(memory, ends[rank] - width)) }
  }

  var stops = ends_up_to(memory, width, starts, ends, limit)
  var size = stops.sum() - starts.sum()

  // Only a forged tape is out of order, and finding that is left to the roll call.
  if size == 0 {
    return merge_plainly(memory, width, spans, room, edit output)
  }

  if size > room * width {
    stops = ends_of_lowest(memory, width, starts, ends, room)
    size = room * width
  }

  output.grow_by(size, 0)
  merge_ranges(memory, width, starts, stops, edit output.last_items(size))
  [(stops[0] - starts[0]) / width, (stops[1] - starts[1]) / width, (stops[2] - starts[2]) / width]
}

// Searches the three inputs side by side, for the end of the records whose tags are within `limit`.
inline fn ends_up_to(
  memory: Memory,
  width: Width,
  starts: [Int; 3],
  ends: [Int; 3],
  limit: u64,
) -> [Int; 3] {
  longest = max(ends[0] - starts[0], max(ends[1] - starts[1], ends[2] - starts[2])) / width
  var found = starts
  for bit in reverse 0..longest.bit_width() {
    for rank in 0..3 {
      last = min(found[rank] + (width << bit) - width, ends[rank])
      found[rank] = if tag(memory, last) <= limit { last + width } else { found[rank] }
    }
  }

  found
}

// Returns where the lowest `count` records end in each input. If the next third of those that are
// still wanted is tried in each, the lowest of the three is sure to be among them.
inline fn ends_of_lowest(
  memory: Memory,
  width: Width,
  starts: [Int; 3],
  ends: [Int; 3],
  count: Size,
) -> [Int; 3] {
  var found = starts, wanted = count
  while wanted > 0 {
    third = (wanted + 2) / 3
    var tags = [u64(0); 3]
    for rank in 0..3 {
      tags[rank] = tag(memory, min(found[rank] + (third - 1) * width, ends[rank]))
    }

    lowest = min(tags[0], min(tags[1], tags[2]))
    for rank in 0..3 { found[rank] += Int(tags[rank] == lowest) * third * width }
    wanted -= third
  }

  found
}

inline fn in_order(a: u64, b: u64, c: u64) -> (u64, u64, u64) {
  (low, high) = (min(a, b), max(a, b))
  (min(low, c), max(low, min(high, c)), max(high, c))
}

// One end of a merge: the place of the record that goes next, and the tags of the other two inputs'
// records in the order that they would.
type End { next: Place, second: u64, third: u64 }

inline fn End.go_forward(edit self, memory: Memory, width: Width) {
  after: Place = @next + width
  stays = key(memory, after) < @second
  loser = if stays { @second } else { tag(memory, after) }
  @next = if stays { after } else { place_of(@second) }
  (@second, @third) = if loser < @third { (loser, @third) } else { (@third, loser) }
}

inline fn End.go_back(edit self, memory: Memory, width: Width) {
  before: Place = @next - width
  yields = key(memory, before) < @second
  loser = if yields { tag(memory, before) } else { @second }
  @next = if yields { place_of(@second) } else { before }
  (@second, @third) = if loser < @third { (@third, loser) } else { (loser, @third) }
}

// Fills `output` with the records from `starts` up to `stops`.
inline fn merge_ranges(
  memory: Memory,
  width: Width,
  starts: [Int; 3],
  stops: [Int; 3],
  edit output: [u8],
) {
  (a, b, c) = in_order(tag(memory, starts[0]), tag(memory, starts[1]), tag(memory, starts[2]))
  (z, y, x) = in_order(
    tag(memory, stops[0] - width),
    tag(memory, stops[1] - width),
    tag(memory, stops[2] - width),
  )
  var front = End { next: place_of(a), second: b, third: c }
  var back = End { next: place_of(x), second: y, third: z }

  // It's quickest to copy 16 bytes. The excess falls in the middle, which is filled last.
  pairs = (output.size / width - 1) / 2
  for pair in 0..pairs {
    output[pair * width..][..16].copy_from(memory[front.next + 16 - width..][..16])
    front.go_forward(memory, width)
    output[output.size - pair * width - 16..][..16].copy_from(memory[back.next..][..16])
    back.go_back(memory, width)
  }

  output[pairs * width..][..width].copy_from(memory[front.next + 16 - width..][..width])
  output[..output.size - pairs * width].last_items(width)
    .copy_from(memory[back.next + 16 - width..][..width])
}
