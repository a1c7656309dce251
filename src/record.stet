// A goblin packed small, as it's kept on tape and in working memory. All parts are little-endian.
//
//   4 bytes        the details: from the lowest bit, 3 of trade, 3 of clan, 7 of age, and then
//                  10,000 times the teeth plus the shinies
//   3 to 8 bytes   the number, in as few as the whole census allows
//   2 bytes        the name's code
//
// So records sort as one long number would.
part proofs/record

import ./goblin { Clan, Goblin, Trade }
import ./names

// How many bytes each record has, in one made-up census.
pub type Width = Int where 9 <= it <= 14

pub fn width_for(goblins: Size) -> Width { 6 + max(u64(goblins).bit_width().ceil_div(8), 3) }

pub data Record { name: u16, number: u64, details: u32 }

// The order of the census is by name, and then by number.
pub inline fn Record.precedes(self, other: Record) -> Bool {
  if @name != other.name { return @name < other.name }
  @number < other.number
}

pub spec fn comes_before(one: Record, other: Record) -> Bool {
  (one.name, one.number) < (other.name, other.number)
}

// Whether the records are in order, with none repeated.
pub spec fn is_rising(records: [Record]) -> Bool {
  every at in 1..records.size { comes_before(records[at - 1], records[at]) }
}

// Whether the records could be part of a run. Numbers begin at 1, so none is all zeros.
pub spec fn is_run(records: [Record]) -> Bool {
  is_rising(records) and every one in records {
    (one.name > 0 or one.number > 0) and one.name < names.code_limit
  }
}

const shinies_limit = 10_000

// Returns none if the goblin has a name or details that no made-up one has.
pub fn pack(goblin: Goblin) -> Record? {
  claim if result is some(packed) { packed.goblin() == goblin }

  if goblin.age >= 128 or goblin.teeth >= 48 or goblin.shinies >= shinies_limit { return none }
  var name = [u8(0); 16]
  name.store_be64(0, goblin.name_start)
  name.store_be64(8, goblin.name_end)
  details = details_of(
    u64(Int(goblin.clan)),
    u64(Int(goblin.trade)),
    goblin.age,
    goblin.teeth,
    goblin.shinies,
  )

  packed = Record { name: try names.code_of(name), number: goblin.number, details: u32(details) }
  packed
}

pub spec fn details_for(clan: Int, trade: Int, age: Int, teeth: Int, shinies: Int) -> Int {
  trade + 8 * (clan + 8 * (age + 128 * (teeth * shinies_limit + shinies)))
}

pub inline fn details_of(clan: u64, trade: u64, age: u64, teeth: u64, shinies: u64) -> u64 {
  proved require clan < 8, trade < 8, age < 128, teeth < 48, shinies < shinies_limit
  claim result == details_for(clan, trade, age, teeth, shinies)

  trade + (clan << 3) + (age << 6) + ((teeth * shinies_limit + shinies) << 13)
}

pub inline fn Record.clan_and_trade(self) -> u32 { @details % 64 }

pub inline fn Record.age(self) -> u32 { (@details >> 6) % 128 }

pub inline fn Record.teeth(self) -> u32 { (@details >> 13) / shinies_limit }

pub inline fn Record.shinies(self) -> u32 { (@details >> 13) % shinies_limit }

pub fn Record.goblin(self) -> Goblin {
  name = names.spell(@name)
  Goblin {
    name_start: name.load_be64(0),
    name_end: name.load_be64(8),
    number: @number,
    clan: Clan.all[@clan_and_trade() / 8],
    trade: Trade.all[@clan_and_trade() % 8],
    age: u8(@age()),
    teeth: u8(@teeth()),
    shinies: @shinies(),
  }
}

// Whether the number fits in a record of this width.
pub fn Record.fits(self, width: Width) -> Bool { @number.bit_width() <= 8 * (width - 6) }

// The record that these bytes stand for, by the layout at the top of this file.
pub spec fn of_bytes(bytes: [u8]) -> Record {
  opaque

  if not (9 <= bytes.size <= 14) { return Record { name: 0, number: 0, details: 0 } }
  number = bytes[4..bytes.size - 2] + [0, 0, 0, 0, 0]
  Record {
    name: bytes.load_le16(bytes.size - 2),
    number: number.load_le64(0),
    details: bytes.load_le32(0),
  }
}

// The records that these bytes stand for.
pub spec fn all_in(bytes: [u8], width: Width) -> [Record] {
  opaque

  claim result.size == bytes.size / width

  range_list(0, bytes.size / width).map(place => of_bytes(bytes[place * width..][..width]))
}

// Reads the record at this place among others.
pub inline fn load(records: [u8], width: Width, place: Int) -> Record {
  claim 0 <= place < records.size / width and result == all_in(records, width)[place]
  claim result.fits(width)

  bytes = records[place * width..][..width]
  proof record_at(records, width, place)
  proof fields_of(bytes)
  number = match width {
    9 => u64(bytes.load_le32(3) >> 8)
    else => bytes.load_le64(width - 10) >> (8 * (14 - width))
  }

  Record { name: bytes.load_le16(width - 2), number, details: bytes.load_le32(0) }
}

pub inline fn Record.store(self, edit records: [u8], width: Width, place: Int) {
  // It reads back as it was written, and no other record changes.
  claim 0 <= place < records.size / width
  claim if @fits(width) { all_in(records, width)[place] == self }
  claim every other in 0..records.size / width {
    other == place or all_in(records, width)[other] == all_in(old records, width)[other]
  }

  edit bytes = records[place * width..][..width]

  // The number is shifted up to where it ends, and the details then cover the zeros below it.
  match width {
    9 => bytes.store_le32(3, u32(@number) << 8)
    else => bytes.store_le64(width - 10, @number << (8 * (14 - width)))
  }

  bytes.store_le32(0, @details)
  bytes.store_le16(width - 2, @name)
  proof fields_of(bytes)
  prove if @fits(width) { of_bytes(bytes) == self }
  proof record_at(records, width, place)
  proof others_stay(old records, records, width, place)
}

pub fn load_all(records: [u8], width: Width) -> List<Record> {
  claim result == all_in(records, width) and result.all(one => one.fits(width))

  List.filled_by(records.size / width, place => load(records, width, place))
}

pub fn store_all(records: [Record], width: Width) -> List<u8> {
  claim result.size == records.size * width
  claim if records.all(record => record.fits(width)) { all_in(result, width) == records }

  var bytes = List.filled(records.size * width, u8(0))
  for place, record in records { record.store(edit bytes, width, place) }

  bytes
}

// Every goblin of a census comes after this one, since numbers begin at 1.
pub const before_all = Record { name: 0, number: 0, details: 0 }

// Returns the place of the first record that doesn't come after the one before it.
pub fn find_misplaced(previous: Record?, records: [u8], width: Width) -> Int? {
  claim (result is none) == is_rising([previous else before_all] + all_in(records, width))
  claim if result is some(place) {
    0 <= place < records.size / width
      and is_rising([previous else before_all] + all_in(records, width)[..place])
  }

  var last = previous else before_all
  spec all = [last] + all_in(records, width)
  for place in 0..records.size / width {
    invariant last == all[place] and is_rising(all[..place + 1])

    next = load(records, width, place)
    if not last.precedes(next) { return place }
    last = next
  }

  none
}
