// Lemmas on how bytes stand for records.
part of record

pub proof fn record_at(bytes: [u8], width: Width, place: Int) {
  require 0 <= place, place * width + width <= bytes.size
  claim place < bytes.size / width
  claim all_in(bytes, width)[place] == of_bytes(bytes[place * width..][..width])
}

// Where the code finds each field.
pub proof fn fields_of(bytes: [u8]) {
  require 9 <= bytes.size <= 14
  claim of_bytes(bytes).name == bytes.load_le16(bytes.size - 2)
  claim of_bytes(bytes).details == bytes.load_le32(0)
  claim if bytes.size == 9 {
    of_bytes(bytes).number == u64(bytes.load_le32(3) >> 8)
  } else {
    of_bytes(bytes).number == bytes.load_le64(bytes.size - 10) >> (8 * (14 - bytes.size))
  }
}

pub proof fn others_stay(was: [u8], now: [u8], width: Width, place: Int) {
  require was.size == now.size
  require every at in 0..now.size {
    place * width <= at < place * width + width or now[at] == was[at]
  }

  claim every other in 0..now.size / width {
    other == place or all_in(now, width)[other] == all_in(was, width)[other]
  }
}

pub proof fn all_in_joined(first: [u8], second: [u8], width: Width) {
  require first.size % width == 0
  claim all_in(first + second, width) == all_in(first, width) + all_in(second, width)

  spec count = first.size / width
  prove first.size == count * width
  prove (first + second).size / width == count + second.size / width by { cases width }
  prove every place in 0..count {
    all_in(first + second, width)[place] == all_in(first, width)[place]
  } by {
    record_at(first + second, width, place)
    record_at(first, width, place)
  }
}

pub proof fn all_in_part(bytes: [u8], width: Width, start: Int, end: Int) {
  require 0 <= start <= end, end * width <= bytes.size
  claim end <= bytes.size / width
  claim all_in(bytes[start * width..end * width], width) == all_in(bytes, width)[start..end]

  spec (before, inside, after) =
    (bytes[..start * width], bytes[start * width..end * width], bytes[end * width..])
  all_in_joined(before, inside + after, width)
}

pub proof fn rises_throughout(records: [Record]) {
  require is_rising(records)
  claim every later in 0..records.size {
    every earlier in 0..later { comes_before(records[earlier], records[later]) }
  }
}

// A narrow record's last eight bytes have its name and its number, above some of its details.
pub proof fn key_of(bytes: [u8]) {
  require 9 <= bytes.size <= 10
  claim if bytes.size == 9 {
    bytes.load_le64(1) / 0x100_0000 == of_bytes(bytes).name * 0x100_0000 + of_bytes(bytes).number
      and of_bytes(bytes).number < 0x100_0000
  } else {
    bytes.load_le64(2) / 0x1_0000 == of_bytes(bytes).name * 0x1_0000_0000 + of_bytes(bytes).number
      and of_bytes(bytes).number < 0x1_0000_0000
  }
}

pub proof fn details_read_back(
  clan: Int,
  trade: Int,
  age: Int,
  teeth: Int,
  shinies: Int,
  one: Record,
) {
  require 0 <= clan < 8,
    0 <= trade < 8,
    0 <= age < 128,
    0 <= teeth < 48,
    0 <= shinies < shinies_limit
  require one.details == details_for(clan, trade, age, teeth, shinies)
  claim one.clan_and_trade() == 8 * clan + trade and one.age() == age
  claim one.teeth() == teeth and one.shinies() == shinies
}
