// Why the radix sort works. Each pass puts the tags in groups by one digit, and keeps their order
// within a group.
part of runs

spec fn Digit.values(self) -> Int {
  if self is :tail { tail_count } else { opening_count }
}

spec fn group(tags: [u32], digit: Digit, value: Int) -> [u32] {
  opaque

  claim if tags.size == 0 { result.size == 0 }

  tags.filter(tag => digit.of(tag) == value)
}

// The first `count` groups, one after another.
spec fn grouped(tags: [u32], digit: Digit, count: Int) -> [u32] {
  opaque

  claim if count <= 0 { result.size == 0 }
  decreases count

  if count <= 0 {
    []
  } else {
    grouped(tags, digit, count - 1) + group(tags, digit, count - 1)
  }
}

spec fn are_counts(counts: [u32], tags: [u32], digit: Digit) -> Bool {
  counts.size == digit.values()
    and every value in 0..counts.size { counts[value] == group(tags, digit, value).size }
}

// Whether the tags are in order of what they leave when they're divided by the limit.
spec fn rise_below(tags: [u32], limit: Int) -> Bool {
  limit > 0 and every later in 0..tags.size {
    every earlier in 0..later { tags[earlier] % limit < tags[later] % limit }
  }
}

proof fn one_more_tag(tags: [u32], done: Int, digit: Digit) {
  require 0 <= done < tags.size
  claim every value in 0..digit.values() {
    group(tags[..done + 1], digit, value).size
      == group(tags[..done], digit, value).size + Int(digit.of(tags[done]) == value)
  }
}

proof fn one_more_group(tags: [u32], digit: Digit, value: Int) {
  require 0 <= value
  claim grouped(tags, digit, value + 1) == grouped(tags, digit, value) + group(tags, digit, value)
}

proof fn same_counts(tags: [u32], others: [u32], digit: Digit) {
  require is_permutation(others, tags)
  claim every value in 0..digit.values() {
    group(others, digit, value).size == group(tags, digit, value).size
  } by {
    permutation_filter(others, tags, tag => digit.of(tag) == value)
    permutation_size(group(others, digit, value), group(tags, digit, value))
  }
}

proof fn groups_are_added_at_the_end(tags: [u32], digit: Digit, fewer: Int, more: Int) {
  require 0 <= fewer <= more
  decreases more
  claim grouped(tags, digit, fewer).is_prefix_of(grouped(tags, digit, more))

  if fewer < more { groups_are_added_at_the_end(tags, digit, fewer, more - 1) }
}

proof fn where_it_goes(tags: [u32], done: Int, digit: Digit) {
  require 0 <= done < tags.size

  spec value = digit.of(tags[done])
  claim grouped(tags, digit, digit.values())
      .get(grouped(tags, digit, value).size + group(tags[..done], digit, value).size)
    == tags[done]

  prove group(tags, digit, value)
    == group(tags[..done], digit, value) + [tags[done]] + group(tags[done + 1..], digit, value)
  groups_are_added_at_the_end(tags, digit, value + 1, digit.values())
}

proof fn every_group_is_filled(tags: [u32], digit: Digit, output: [u32], count: Int) {
  spec goal = grouped(tags, digit, digit.values())

  require 0 <= count <= digit.values(), output.size == goal.size
  require every value in 0..digit.values() {
    every at in grouped(tags, digit, value).size
        ..grouped(tags, digit, value).size + group(tags, digit, value).size {
      at < output.size and output[at] == goal[at]
    }
  }

  decreases count

  claim every at in 0..grouped(tags, digit, count).size {
    at < output.size and output[at] == goal[at]
  }

  if count > 0 { every_group_is_filled(tags, digit, output, count - 1) }
}

proof fn copies_in_groups(tags: [u32], digit: Digit, count: Int, tag: u32) {
  require 0 <= count
  decreases count
  claim grouped(tags, digit, count).count_of(tag)
    == if digit.of(tag) < count { tags.count_of(tag) } else { 0 }

  if count > 0 {
    copies_in_groups(tags, digit, count - 1, tag)
    prove group(tags, digit, count - 1).count_of(tag)
      == if digit.of(tag) == count - 1 { tags.count_of(tag) } else { 0 }
  }
}

proof fn a_pass_keeps_all(tags: [u32], digit: Digit, count: Int) {
  require count == digit.values()
  claim is_permutation(grouped(tags, digit, count), tags)
    and grouped(tags, digit, count).size == tags.size

  prove every tag in grouped(tags, digit, count) + tags {
    grouped(tags, digit, count).count_of(tag) == tags.count_of(tag)
  } by {
    copies_in_groups(tags, digit, count, tag)
  }

  permutation_size(grouped(tags, digit, count), tags)
}

// The digit is worth this much.
spec fn Digit.unit(self) -> Int {
  if self is :tail { 1 << 16 } else { tail_count << 16 }
}

spec fn Digit.limit(self) -> Int {
  if self is :tail { tail_count << 16 } else { 1 << 32 }
}

proof fn groups_rise(tags: [u32], digit: Digit, count: Int) {
  require 0 <= count, rise_below(tags, digit.unit())
  decreases count
  claim rise_below(grouped(tags, digit, count), digit.limit())
  claim every tag in grouped(tags, digit, count) { digit.of(tag) < count }

  if count > 0 {
    groups_rise(tags, digit, count - 1)
    one_more_group(tags, digit, count - 1)
  }
}

proof fn a_pass_sorts(tags: [u32], digit: Digit) {
  require rise_below(tags, digit.unit())
  claim is_permutation(grouped(tags, digit, digit.values()), tags)
  claim rise_below(grouped(tags, digit, digit.values()), digit.limit())

  a_pass_keeps_all(tags, digit, digit.values())
  groups_rise(tags, digit, digit.values())
}

spec fn named_by(tag: u32, records: [Record]) -> Record {
  records.get(tag % 0x1_0000) else record.before_all
}

proof fn sorted_tags_give_a_run(
  unsorted: [Record],
  first_tags: [u32],
  tags: [u32],
  sorted: [Record],
) {
  require unsorted.size == first_tags.size == tags.size == sorted.size, tags.size <= 1 << 16
  require every at in 0..tags.size { first_tags[at] == unsorted[at].name * 0x1_0000 + at }
  require every at in 0..tags.size { sorted[at] == named_by(tags[at], unsorted) }
  require is_permutation(tags, first_tags)
  require every at in 1..tags.size { tags[at - 1] <= tags[at] }
  claim is_permutation(sorted, unsorted)
  claim if numbers_rise(unsorted) { record.is_rising(sorted) }

  prove sorted == tags.map(tag => named_by(tag, unsorted))
  prove unsorted == first_tags.map(tag => named_by(tag, unsorted))

  permutation_all(
    tags,
    first_tags,
    tag => tag % 0x1_0000 < unsorted.size and named_by(tag, unsorted).name == tag / 0x1_0000,
  )
}
