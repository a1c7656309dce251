// A goblin from the user's own census is a line of text. This has its rules and its order.

pub const max_line_size = 200
const max_digits = 18

// These are in the order of a line's fields.
pub table Column | is_text: Bool {
  name           | true
  number         | false
  clan           | true
  trade          | true
  age            | false
  teeth          | false
  shinies        | false
}

pub type Flaw =
  | too_long
  | not_utf8
  | field_count(Int)
  | empty(Column)
  | control_character(Column)
  | not_digits(Column)

pub Flaw is Shown {
  fn text(self) -> LogLine {
    match self {
      :too_long => "it's longer than {max_line_size} bytes"
      :not_utf8 => "it isn't UTF-8"
      :field_count(count) => "it needs 7 tab-separated fields, and has {count}"
      :empty(column) => "the {column} field is empty"
      :control_character(column) => "the {column} field has a control character"
      :not_digits(column) => "the {column} field isn't 1 to {max_digits} digits"
    }
  }
}

// Returns none if the line, which has no ending, is a goblin.
pub fn find_flaw(line: [u8]) -> Flaw? {
  if line.size > max_line_size { return :too_long }
  if line.utf8() is none { return :not_utf8 }
  count = line.count(byte => byte == '\t') + 1
  if count != Column.all.size { return :field_count(count) }

  var rest = line
  for column in Column.all {
    (one, after) = rest.cut('\t')
    rest = after else []
    if column.is_text {
      if one.is_empty() { return :empty(column) }
      if has_control_character(one) { return :control_character(column) }
    } else if not (1 <= one.size <= max_digits and one.all(byte => byte.is_digit())) {
      return :not_digits(column)
    }
  }

  none
}

// In UTF-8, the controls from U+0080 to U+009F are 0xc2 and then their own code.
fn has_control_character(text: [u8]) -> Bool {
  for at, byte in text {
    if byte < 0x20 or byte == 0x7f or (byte < 0xa0 and text.get(at - 1) == 0xc2) { return true }
  }

  false
}

// This is empty if the line has too few fields, which no sound one has.
pub fn field(line: [u8], column: Column) -> [u8] {
  var rest = line
  for _ in 0..Int(column) { rest = rest.cut('\t').1 else [] }
  rest.cut('\t').0
}

// The value of a sound line's digits.
pub fn number(line: [u8], column: Column) -> Int {
  field(line, column).parse_digits(10) else panic("the line has been checked")
}

// A field as it's compared. Without its leading zeros, a number that has more digits is larger.
data Value { digit_count: Size, bytes: [u8] }

Value is Ordered

fn value_in(line: [u8], column: Column) -> Value {
  written = field(line, column)
  if column.is_text { return Value { digit_count: 0, bytes: written } }
  digits = written[written.skip(0, "0")..]
  Value { digit_count: digits.size, bytes: digits }
}

// Goblins are in the order of their keys. `place` counts the file's goblins from 0, so no two of a
// census have the same key.
pub type Key { chosen: Value, name: Value, number: Value, place: u64 }

pub Key is Ordered

pub fn key(line: [u8], place: u64, order: Column) -> Key {
  Key {
    chosen: value_in(line, order),
    name: value_in(line, :name),
    number: value_in(line, :number),
    place,
  }
}
