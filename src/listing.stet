// Writes the lines of a list. Those of made-up goblins are what Goblin.line gives, but are written
// for many records at a time. Each part of one is stored as a whole word or more, and the next part
// covers the excess.
part proofs/listing

import ./goblin { Clan, Trade }
import ./names
import ./record { Record, Width, all_in }

// One of the user's own goblins is listed as it was written, with an LF for whatever ending it had.
pub fn add_own_line(line: [u8], edit lines: List<u8>) {
  lines.extend(line)
  lines.push('\n')
}

// A record's line: its fields, with tabs between them.
spec fn line_of(one: Record) -> [u8] {
  opaque

  name_field(one.name)
    + decimal(one.number)
    + titles_field(one.clan_and_trade())
    + (decimal(one.age()) + "\t")
    + (decimal(one.teeth()) + "\t")
    + decimal(one.shinies())
    + "\n"
}

spec fn name_field(code: u16) -> [u8] {
  opaque

  name = names.spell(code)
  name[..name.find_or_end(0)] + "\t"
}

spec fn titles_field(clan_and_trade: Int) -> [u8] {
  opaque

  if not (0 <= clan_and_trade < 64) { return [] }
  "\t" + Clan.all[clan_and_trade / 8].title + "\t" + Trade.all[clan_and_trade % 8].title + "\t"
}

// No line reaches further than this, with its excess.
const line_reach = 128

// Room is made for this many lines at a time.
const lines_per_step = 32

// The bytes after `size` are excess.
type Part<n> { bytes: [u8; n], size: Size } where size <= n

fn part_of<n>(text: [u8]) -> Part<n> {
  claim result.bytes[..result.size] == text

  var bytes = [u8(0); n]
  bytes[..text.size].copy_from(text)
  Part<n> { bytes, size: text.size }
}

// `digit_groups` has the four digits of each number, from the lowest byte up. They're 0 to 9, and
// not yet ASCII.
type Tables {
  clans_and_trades: List<Part<32>>,
  small_numbers: List<Part<4>>,
  digit_groups: List<u32>,
}
  claim every at, part in @clans_and_trades { part.bytes[..part.size] == titles_field(at) }
  claim every number, part in @small_numbers { part.bytes[..part.size] == decimal(number) + "\t" }
  claim every number, group in @digit_groups { group == digit_group(number) }

spec fn digit_group(n: Int) -> Int {
  n / 1000 + 0x100 * (n / 100 % 10) + 0x1_0000 * (n / 10 % 10) + 0x100_0000 * (n % 10)
}

const tables = make_tables()

fn make_tables() -> Tables {
  Tables {
    clans_and_trades: List.filled_by(64, titles_part),
    small_numbers: List.filled_by(128, number_part),
    digit_groups: List.filled_by(10_000, n => {
      u32(n / 1000 + ((n / 100 % 10) << 8) + ((n / 10 % 10) << 16) + ((n % 10) << 24))
    }),
  }
}

fn titles_part(at: Int) -> Part<32> {
  require 0 <= at < 64
  claim result.bytes[..result.size] == titles_field(at)

  part_of<32>("\t{Clan.all[at / 8].title}\t{Trade.all[at % 8].title}\t")
}

fn number_part(number: Int) -> Part<4> {
  require number >= 0
  claim result.bytes[..result.size] == decimal(number) + "\t"

  part_of<4>("{number}\t")
}

// This is `simd` for the newer shifts and bit counts, and not for vectors.
pub simd fn add_lines(records: [u8], width: Width, edit text: List<u8>) {
  claim text == old text + all_in(records, width).flat_map(line_of)

  spec all = all_in(records, width)
  count = records.size / width
  var size = text.size

  // In a sorted list, a name is usually the same as the last one.
  var code: Int = -1, name = Part<16> { bytes: [0; 16], size: 0 }
  for step in 0..count.ceil_div(lines_per_step) {
    invariant is_name_part(code, name)
    invariant 0 <= size <= text.size
      and text[..size] == old text + all[..min(step * lines_per_step, count)].flat_map(line_of)

    first = step * lines_per_step
    end = min(first + lines_per_step, count)
    text.grow_to(size + (end - first) * line_reach, 0)
    edit room = text[..]
    for place in first..end {
      invariant 0 <= size <= room.size and room[..size] == old text + all[..place].flat_map(line_of)

      next = record.load(records, width, place)
      if Int(next.name) != code { (code, name) = (next.name, name_part(next.name)) }
      added = put_line(edit room[size..][..line_reach], name, next)
      size += added
    }
  }

  prove all[..count] == all
  text.truncate(size)
}

spec fn is_name_part(code: Int, name: Part<16>) -> Bool {
  code == -1 or (0 <= code < 1 << 16 and name.bytes[..name.size] == name_field(u16(code)))
}

// Returns the line's size.
inline fn put_line(edit line: [u8], name: Part<16>, one: Record) -> Size {
  proved require is_name_part(one.name, name)
  claim result <= line.size and line[..result] == line_of(one)

  var at = put_part(edit line, 0, name)
  at = if one.number < 100_000_000 {
    put_digits(edit line, at, Int(one.number))
  } else {
    put_long_number(edit line, at, one.number)
  }

  prove at <= line.size and line[..at] == name_field(one.name) + decimal(one.number)
  at = put_part(edit line, at, tables.clans_and_trades[one.clan_and_trade()])
  at = put_part(edit line, at, tables.small_numbers[one.age()])
  at = put_part(edit line, at, tables.small_numbers[one.teeth()])
  at = put_digits(edit line, at, one.shinies())
  spec fields = line[..at]
  line[at] = '\n'
  prove line[..at + 1] == fields + "\n"
  at + 1
}

fn name_part(code: u16) -> Part<16> {
  claim result.bytes[..result.size] == name_field(code)

  var bytes = names.spell(code)
  letters = bytes.find_or_end(0)
  bytes[letters] = '\t'
  Part<16> { bytes, size: letters + 1 }
}

// Whether the line has been kept up to `at`, and has the text from there to `end`.
spec fn has_put(was: [u8], line: [u8], at: Size, text: [u8], end: Size) -> Bool {
  at <= was.size and end <= line.size and line[..end] == was[..at] + text
}

// These three return where the next part goes.
inline fn put_part<n>(edit line: [u8], at: Size, part: Part<n>) -> Size {
  claim has_put(old line, line, at, part.bytes[..part.size], result)

  line[at..][..n].copy_from(part.bytes)
  at + part.size
}

fn put_long_number(edit line: [u8], at: Size, number: u64) -> Size {
  claim has_put(old line, line, at, decimal(number), result)

  count = number.ilog10() + 1
  proof count_of_digits(number, count)
  var rest = number
  for k in reverse 0..count {
    invariant rest == shortened(number, count - k) and line.size == (old line).size
    invariant every done in k..count { line.get(at + done) == decimal(number)[done] }

    line[at + k] = '0' + u8(rest % 10)
    rest /= 10
  }

  at + count
}

inline fn put_digits(edit line: [u8], at: Size, number: Size) -> Size {
  require number < 100_000_000
  claim has_put(old line, line, at, decimal(number), result)

  (high, low) = (tables.digit_groups[number / 10_000], tables.digit_groups[number % 10_000])
  digits = u64(high) | (u64(low) << 32)
  zeros = (digits | (u64(1) << 56)).trailing_zeros() / 8
  word = (digits | 0x3030_3030_3030_3030) >> (8 * zeros)
  line.store_le64(at, word)
  proof the_word_has_the_digits(number, digits, zeros, word)
  prove every k in 0..8 { line[at + k] == byte_of(word, k) }
  at + 8 - zeros
}
