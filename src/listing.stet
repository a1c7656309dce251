// Writes the lines that Goblin.line does, for many records at a time.
//
// Each part of a line is stored as a whole word or more, and the next part covers the excess.
import ./goblin { Clan, Trade }
import ./names
import ./record { Width }

// No line reaches further than this, with its excess.
const line_reach = 128

// Room is made for this many lines at a time.
const lines_per_step = 32

// A part of a line, whose last byte is its size.
fn padded<n>(text: [u8]) -> [u8; n] {
  var bytes = [u8(0); n]
  bytes[..text.size].copy_from(text)
  bytes[n - 1] = u8(text.size)
  bytes
}

const clans_and_trades = Clan.all.flat_map(clan => {
  Trade.all.map(trade => padded<32>("\t{clan.title}\t{trade.title}\t"))
})

const small_numbers = List.filled_by(128, number => padded<8>("{number}\t"))

pub fn add_lines(records: [u8], width: Width, edit text: List<u8>) {
  count = records.size / width
  var size = text.size

  // In a sorted list, a name is usually the same as the last one.
  var code: Int = -1, name = [u8(0); 16], name_size = 0
  for first in 0..count by lines_per_step {
    end = min(first + lines_per_step, count)
    text.grow_to(size + (end - first) * line_reach, 0)
    for place in first..end {
      next = record.load(records, width, place)
      if Int(next.name) != code {
        (code, name) = (next.name, names.spell(next.name))
        name_size = name.find_or_end(0)
        name[name_size] = '\t'
      }

      edit line = text[size..][..line_reach]
      line[..16].copy_from(name)
      var at = put_number(edit line, name_size + 1, next.number)
      at = put_part(edit line, at, clans_and_trades[next.clan_and_trade()])
      at = put_part(edit line, at, small_numbers[next.age()])
      at = put_part(edit line, at, small_numbers[next.teeth()])
      at = put_digits(edit line, at, next.shinies())
      line[at] = '\n'
      size += at + 1
    }
  }

  text.truncate(size)
}

// Each of these returns where the next part goes.
inline fn put_part<n>(edit line: [u8], at: Int, part: [u8; n]) -> Int {
  line[at..][..n].copy_from(part)
  at + part[n - 1]
}

inline fn put_number(edit line: [u8], at: Int, number: u64) -> Int {
  if number < 100_000_000 { return put_digits(edit line, at, number) }
  var digits = List<u8>()
  digits.extend("{number}")
  line[at..][..digits.size].copy_from(digits)
  at + digits.size
}

inline fn put_digits(edit line: [u8], at: Int, number: u64) -> Int {
  require number < 100_000_000

  // The number is split into halves, quarters and then digits, side by side in one word. The
  // multiplications and shifts divide by 100 and by 10.
  halves = (number / 10_000) | ((number % 10_000) << 32)
  hundreds = ((halves * 10_486) >> 20) & 0x7f_0000_007f
  quarters = ((halves -% hundreds * 100) <<% 16) | hundreds
  tens = ((quarters *% 103) >> 10) & 0x000f_000f_000f_000f
  digits = ((quarters -% tens * 10) <<% 8) | tens
  zeros = (digits | (u64(1) << 56)).trailing_zeros() / 8
  line.store_le64(at, (digits | 0x3030_3030_3030_3030) >> (8 * zeros))
  at + 8 - zeros
}
