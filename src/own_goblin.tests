fn flaw_with(column: Column, written: [u8]) -> Flaw? {
  var fields = "Snag 1 Ratchet lurker 2 3 4".words().map(word => copy word.bytes)
  fields[Int(column)] = copy written
  find_flaw(fields.join("\t"))
}

test "text is anything but nothing and control characters" {
  column = each(Column.name, :clan, :trade)
  expect flaw_with(column, "") == :empty(column)
  for code in List.filled_by(0x300, low => low) + [0x202e, 0x9b3c, 0xfeff, 0x1f47a] {
    if code == 9 { continue }
    character = Char.of(u32(code)) else panic("it isn't a surrogate")
    is_control = code <= 0x1f or 0x7f <= code <= 0x9f
    for text in ["{character}", "É{character} "] {
      expect flaw_with(column, text) == if is_control { :control_character(column) } else { none }
    }
  }
}

test "a number is 1 to 18 digits" {
  column = each(Column.number, :age, :teeth, :shinies)
  expect flaw_with(column, each("0", "007", "999999999999999999")) is none
  for written in ["", "nine", "-1", "+1", " 1", "1 ", "1\r", "1_0", "٣", "0000000000000000001"] {
    expect flaw_with(column, written) == :not_digits(column)
  }
}

test "a line is seven fields, in up to 200 bytes of UTF-8" {
  expect flaw_with(:name, "É".repeat(88) + "G") is none
  expect flaw_with(:name, "É".repeat(89)) == :too_long
  expect flaw_with(:clan, [0xc3]) == :not_utf8
  expect flaw_with(:clan, [0xed, 0xa0, 0x80]) == :not_utf8
  expect flaw_with(:shinies, "4\t") == :field_count(8)
  expect find_flaw("Muck\t4") == :field_count(2)
}

// Whether the lines are in order, though the file had them the other way round.
fn are_in_order(order: Column, first: Str, second: Str) -> Bool {
  (one, other) = (first.replace(" ", "\t"), second.replace(" ", "\t"))
  key(one, 1, order) < key(other, 0, order)
}

test are_in_order {
  :name, "Grim 9 a a 1 1 1", "Grimble 1 a a 1 1 1" => true
  :name, "Zog 1 a a 1 1 1", "agg 1 a a 1 1 1"      => true
  :name, "agg 1 a a 1 1 1", "Élbow 1 a a 1 1 1"    => true
  :name, "10 1 a a 1 1 1", "9 1 a a 1 1 1"         => true  // A name is text, even in digits.
  :name, "Snag 9 a a 1 1 1", "Snag 10 a a 1 1 1"   => true
  :name, "Snag 007 a a 1 1 1", "Snag 10 a a 1 1 1" => true
  :name, "Snag 007 a a 1 1 1", "Snag 7 z z 9 9 9"  => false  // They tie, so the file decides.
  :name, "Snag 0 a a 1 1 1", "Snag 00 a a 1 1 1"   => false
  :number, "Zog 2 a a 1 1 1", "Ag 10 a a 1 1 1"    => true
  :clan, "Zog 1 Bog z 1 1 1", "Ag 1 Bogs a 1 1 1"  => true
  :trade, "Zog 1 z a 1 1 1", "Ag 1 a b 1 1 1"      => true
  :age, "Ag 9 a a 09 1 1", "Zog 1 a a 9 1 1"       => true
  :teeth, "Ag 2 a a 1 5 1", "Ag 11 a a 1 5 1"      => true
  :shinies, "Zog 1 a a 1 1 99", "Ag 1 a a 1 1 100" => true
}
