// Sorts a memoryful of the census into a run.
import ./names { tail_bits }
import ./record { Width }

// A radix sort has counts to set up, which only pays for this many records.
const radix_threshold = 32

const tail_count = 1 << tail_bits
const opening_count = 1 << (16 - tail_bits)

// Sorts by name, and leaves namesakes in the order that they were in. The census is in order of
// number, so that's all that a run needs.
pub fn sorted_by_name(records: [u8], width: Width) -> List<u8> {
  claim result.size == records.size

  count = records.size / width

  // A tag has a record's name, and below that its place.
  var tags = List.filled(count, u32(0))
  for place in 0..count {
    tags[place] = (u32(records.load_le16(place * width + width - 2)) << 16) | u32(u16(place))
  }

  if count < radix_threshold { tags.sort() } else { radix_sort(edit tags) }

  // Two loads and stores of eight bytes cover a record of any width.
  var sorted = List.filled(records.size, u8(0))
  for place, tag in tags {
    from = records[Int(tag & 0xffff) * width..][..width]
    edit to = sorted[place * width..][..width]
    to.store_le64(0, from.load_le64(0))
    to.store_le64(width - 8, from.load_le64(width - 8))
  }

  sorted
}

inline fn tail_of(tag: u32) -> Int { Int(tag >> 16) % tail_count }

inline fn opening_of(tag: u32) -> Int { Int(tag >> (16 + tail_bits)) }

fn radix_sort(edit tags: [u32]) {
  var by_tail = [u32(0); tail_count], by_opening = [u32(0); opening_count]
  for tag in tags {
    by_tail[tail_of(tag)] += 1
    by_opening[opening_of(tag)] += 1
  }

  var halfway = List.filled(tags.size, u32(0))
  scatter(tags, edit by_tail, tail_of, edit halfway)
  scatter(halfway, edit by_opening, opening_of, edit tags)
}

// `counts` has how many tags have each digit, and is used up.
inline fn scatter(tags: [u32], edit counts: [u32], digit_of: fn(u32) -> Int, edit output: [u32]) {
  var total: u32 = 0
  for edit count in counts { (count, total) = (total, total + count) }
  for tag in tags {
    edit next = counts[digit_of(tag)]
    output[next] = tag
    next += 1
  }
}
