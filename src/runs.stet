// Sorts a memoryful of the census into a run.
part proofs/runs

import ./names { tail_bits }
import ./record { Record, Width, all_in }

// A radix sort has counts to set up, which only pays for this many records.
const radix_threshold = 32

const tail_count = 1 << tail_bits
const opening_count = 1 << (16 - tail_bits)

// Sorts by name, and leaves namesakes in the order that they were in. The census is in order of
// number, so that's all that a run needs.
pub fn sorted_by_name(records: [u8], width: Width) -> List<u8> {
  claim result.size == records.size
  claim is_permutation(all_in(result, width), all_in(records, width))
  claim if numbers_rise(all_in(records, width)) { record.is_rising(all_in(result, width)) }

  count = records.size / width
  spec unsorted = all_in(records, width)

  // A tag has a record's name, and below that its place.
  var tags = List.filled(count, u32(0))
  for place in 0..count {
    invariant tags.size == count and place <= 1 << 16
    invariant every done in 0..place { tags[done] == unsorted[done].name * 0x1_0000 + done }

    tags[place] = (u32(records.load_le16(place * width + width - 2)) << 16) | u32(u16(place))
  }

  spec first_tags = tags

  // The tags begin in order of place, and each pass of the radix sort keeps that order in a tie.
  prove rise_below(tags, 1 << 16)
  if count < radix_threshold { tags.sort() } else { radix_sort(edit tags) }

  // Two loads and stores of eight bytes cover a record of any width.
  var sorted = List.filled(records.size, u8(0))
  for place, tag in tags {
    invariant every done in 0..place {
      all_in(sorted, width)[done] == named_by(tags[done], unsorted)
    }

    from = records[Int(tag & 0xffff) * width..][..width]
    spec was = sorted
    copy_record(from, edit sorted[place * width..][..width])
    proof record.record_at(records, width, Int(tag & 0xffff))
    proof record.record_at(sorted, width, place)
    proof record.others_stay(was, sorted, width, place)
  }

  proof sorted_tags_give_a_run(unsorted, first_tags, tags, all_in(sorted, width))
  sorted
}

inline fn copy_record(from: [u8], edit to: [u8]) {
  proved require 9 <= from.size <= 14, to.size == from.size
  claim to == from

  to.store_le64(0, from.load_le64(0))
  to.store_le64(from.size - 8, from.load_le64(from.size - 8))
}

pub spec fn numbers_rise(records: [Record]) -> Bool {
  every later in 0..records.size {
    every earlier in 0..later { records[earlier].number < records[later].number }
  }
}

// The part of a name that one pass of the radix sort goes by.
type Digit = tail | opening

inline fn Digit.of(self, tag: u32) -> Int {
  if self is :tail { Int(tag >> 16) % tail_count } else { Int(tag >> (16 + tail_bits)) }
}

fn radix_sort(edit tags: [u32]) {
  proved require rise_below(tags, 1 << 16)
  claim is_permutation(tags, old tags) and rise_below(tags, 1 << 32)

  var by_tail = [u32(0); tail_count], by_opening = [u32(0); opening_count]
  for done, tag in tags {
    invariant are_counts(by_tail, tags[..done], :tail)
      and are_counts(by_opening, tags[..done], :opening)

    proof one_more_tag(tags, done, :tail)
    proof one_more_tag(tags, done, :opening)
    by_tail[Digit.tail.of(tag)] += 1
    by_opening[Digit.opening.of(tag)] += 1
  }

  var halfway = List.filled(tags.size, u32(0))
  scatter(tags, edit by_tail, :tail, edit halfway)
  proof a_pass_sorts(tags, :tail)
  proof same_counts(tags, halfway, :opening)
  scatter(halfway, edit by_opening, :opening, edit tags)
  proof a_pass_sorts(halfway, :opening)
}

// `counts` has how many tags have each digit, and is used up.
inline fn scatter(tags: [u32], edit counts: [u32], digit: Digit, edit output: [u32]) {
  proved require are_counts(counts, tags, digit), output.size == tags.size
  claim output == grouped(tags, digit, digit.values())

  spec goal = grouped(tags, digit, digit.values())
  var total: u32 = 0
  for value in 0..counts.size {
    invariant total == grouped(tags, digit, value).size
    invariant every other in 0..counts.size {
      counts[other]
        == if other < value {
          grouped(tags, digit, other).size
        } else {
          group(tags, digit, other).size
        }
    }

    (counts[value], total) = (total, total + counts[value])
  }

  proof a_pass_keeps_all(tags, digit, digit.values())
  for done, tag in tags {
    invariant every value in 0..counts.size {
      counts[value] == grouped(tags, digit, value).size + group(tags[..done], digit, value).size
    }

    invariant every value in 0..counts.size {
      every at in grouped(tags, digit, value).size..counts[value] {
        at < output.size and output[at] == goal[at]
      }
    }

    proof one_more_tag(tags, done, digit)
    proof where_it_goes(tags, done, digit)
    edit next = counts[digit.of(tag)]
    output[next] = tag
    next += 1
  }

  proof every_group_is_filled(tags, digit, output, digit.values())
}
