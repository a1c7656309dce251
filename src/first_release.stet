// The *unpacked* record in which the first release kept a goblin on tape. It's only used for a tape
// that the first release began. record.stet has today's format.
import ./goblin { Clan, Goblin, Trade }

pub const record_size = 32

pub inline fn store(one: Goblin, edit record: [u8]) {
  require record.size == record_size

  record.store_be64(0, one.name_start)
  record.store_be64(8, one.name_end)
  record.store_le64(16, one.number)
  record[24] = u8(Int(one.clan))
  record[25] = u8(Int(one.trade))
  record[26] = one.age
  record[27] = one.teeth
  record.store_le32(28, one.shinies)
}

// Returns none if the record names a clan or a trade that doesn't exist.
pub inline fn load(record: [u8]) -> Goblin? {
  require record.size == record_size

  Goblin {
    name_start: record.load_be64(0),
    name_end: record.load_be64(8),
    number: record.load_le64(16),
    clan: try Clan.all.get(record[24]),
    trade: try Trade.all.get(record[25]),
    age: record[26],
    teeth: record[27],
    shinies: record.load_le32(28),
  }
}
