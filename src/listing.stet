// Writes the lines that Goblin.line does, for many records at a time.
//
// Each part of a line is stored as a whole word or more, and the next part covers the excess.
import ./goblin { Clan, Trade }
import ./names
import ./record { Width }

// No line reaches further than this, with its excess.
const line_reach = 128

// Room is made for this many lines at a time.
const lines_per_step = 32

// The bytes after `size` are excess.
type Part<n> { bytes: [u8; n], size: Size } where size <= n

fn part_of<n>(text: [u8]) -> Part<n> {
  var bytes = [u8(0); n]
  bytes[..text.size].copy_from(text)
  Part<n> { bytes, size: text.size }
}

const clans_and_trades = Clan.all.flat_map(clan => {
  Trade.all.map(trade => part_of<32>("\t{clan.title}\t{trade.title}\t"))
})

const small_numbers = List.filled_by(128, number => part_of<4>("{number}\t"))

// The four digits of each number, from the lowest byte up. They're 0 to 9, and not yet ASCII.
const digit_groups = List.filled_by(10_000, n => {
  u32(n / 1000 + ((n / 100 % 10) << 8) + ((n / 10 % 10) << 16) + ((n % 10) << 24))
})

// This is `simd` for the newer shifts and bit counts, and not for vectors.
pub simd fn add_lines(records: [u8], width: Width, edit text: List<u8>) {
  count = records.size / width
  var size = text.size

  // In a sorted list, a name is usually the same as the last one.
  var code: Int = -1, name = Part<16> { bytes: [0; 16], size: 0 }
  for first in 0..count by lines_per_step {
    end = min(first + lines_per_step, count)
    text.grow_to(size + (end - first) * line_reach, 0)
    edit room = text[..]
    for place in first..end {
      next = record.load(records, width, place)
      if Int(next.name) != code { (code, name) = (next.name, name_part(next.name)) }

      edit line = room[size..][..line_reach]
      after_name = put_part(edit line, 0, name)
      after_number = if next.number < 100_000_000 {
        put_digits(edit line, after_name, Int(next.number))
      } else {
        after_name + put_long_number(edit line[after_name..], next.number)
      }

      var at = put_part(edit line, after_number, clans_and_trades[next.clan_and_trade()])
      at = put_part(edit line, at, small_numbers[next.age()])
      at = put_part(edit line, at, small_numbers[next.teeth()])
      at = put_digits(edit line, at, next.shinies())
      line[at] = '\n'
      size += at + 1
    }
  }

  text.truncate(size)
}

fn name_part(code: u16) -> Part<16> {
  var bytes = names.spell(code)
  letters = bytes.find_or_end(0)
  bytes[letters] = '\t'
  Part<16> { bytes, size: letters + 1 }
}

// Returns how many digits it has.
fn put_long_number(edit line: [u8], number: u64) -> Size {
  count = number.ilog10() + 1
  var rest = number
  for at in reverse 0..count {
    line[at] = '0' + u8(rest % 10)
    rest /= 10
  }

  count
}

// These two return where the next part goes.
inline fn put_part<n>(edit line: [u8], at: Size, part: Part<n>) -> Size {
  line[at..][..n].copy_from(part.bytes)
  at + part.size
}

inline fn put_digits(edit line: [u8], at: Size, number: Size) -> Size {
  require number < 100_000_000

  digits = u64(digit_groups[number / 10_000]) | (u64(digit_groups[number % 10_000]) << 32)
  zeros = (digits | (u64(1) << 56)).trailing_zeros() / 8
  line.store_le64(at, (digits | 0x3030_3030_3030_3030) >> (8 * zeros))
  at + 8 - zeros
}
