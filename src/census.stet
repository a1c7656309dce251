// Makes up goblins as goblin.made_up does, but many at a time, and already packed.
import splitmix
import ./goblin { Clan, Trade }
import ./names { endings, middles, openings, tail_bits }
import ./record { Record, Width }

// How many goblins are made up side by side.
const lanes = 8

// How many are made up between one pass over their records and the next.
const batch_size = 8 * lanes

// Adds the records of `count` goblins, from number `first` on.
pub fn add_records(seed: u64, first: u64, count: Size, width: Width, edit records: List<u8>) {
  claim records.size == (old records).size + count * width

  records.grow_by(count * width, 0)
  edit added = records.last_items(count * width)
  var numbers = [u64(0); batch_size], rolls = [u64(0); batch_size]
  for start in 0..count by batch_size {
    size = min(batch_size, count - start)
    for k in 0..size { numbers[k] = first + u64(start + k) }
    roll_batch(seed, numbers, size, edit rolls)
    for k in 0..size {
      record_of(numbers[k], rolls[k]).store(edit added, width, start + k)
    }
  }
}

// Returns the place of the first record that isn't one of the census's goblins, if there is one.
pub fn find_stranger(seed: u64, goblins: Size, records: [u8], width: Width) -> Int? {
  count = records.size / width
  var numbers = [u64(0); batch_size], rolls = [u64(0); batch_size]
  for start in 0..count by batch_size {
    size = min(batch_size, count - start)
    for k in 0..size { numbers[k] = record.load(records, width, start + k).number }
    roll_batch(seed, numbers, size, edit rolls)
    for k in 0..size {
      is_known = 1 <= numbers[k] <= u64(goblins)
        and record.load(records, width, start + k) == record_of(numbers[k], rolls[k])
      if not is_known { return start + k }
    }
  }

  none
}

// A goblin's rolls are its details, with its choice of syllables above them.
inline fn record_of(number: u64, rolls: u64) -> Record {
  Record { name: names.code_of_choice(u16.wrap(rolls >> 32)), number, details: u32.wrap(rolls) }
}

// Sets at least the first `size` of `rolls`.
simd fn roll_batch(
  seed: u64,
  numbers: [u64; batch_size],
  size: Size,
  edit rolls: [u64; batch_size],
) {
  // With the states made first, each pass has a shorter chain of multiplications to wait for.
  mixed_seed = splitmix.mix(seed)
  for at in 0..min(size, batch_size) by lanes {
    var row = [u64(0); lanes]
    for k in 0..lanes { row[k] = numbers[at + k] }
    for k in 0..lanes {
      row[k] = mixed_seed ^ splitmix.mix(row[k] +% splitmix.increment)
    }

    for k in 0..lanes { rolls[at + k] = row[k] }
  }

  for at in 0..min(size, batch_size) by lanes {
    var row = [u64(0); lanes]
    for k in 0..lanes { row[k] = rolls[at + k] }
    for k in 0..lanes { row[k] = rolls_of(row[k]) }
    for k in 0..lanes { rolls[at + k] = row[k] }
  }
}

inline fn rolls_of(state: u64) -> u64 {
  opening = roll(state, 1, u32(openings.size))
  tail = roll(state, 2, u32(middles.size)) * u64(endings.size) + roll(state, 3, u32(endings.size))
  details = record.details_of(
    clan: roll(state, 4, u32(Clan.all.size)),
    trade: roll(state, 5, u32(Trade.all.size)),
    age: 1 + roll(state, 6, 120),
    teeth: roll(state, 7, 48),
    shinies: roll(state, 8, 100) * roll(state, 9, 100),
  )

  (((opening << tail_bits) | tail) << 32) | details
}

// Gives what goblin.roll does on this turn. Vectors have no `mul_high`, so it's done in halves.
inline fn roll(state: u64, turn: u64, sides: u32) -> u64 {
  bits = splitmix.mix(state +% turn *% splitmix.increment)
  if sides.is_power_of_two() { return bits >> (65 - sides.bit_width()) }
  ((bits >> 32) * u64(sides) + (((bits & 0xffff_ffff) * u64(sides)) >> 32)) >> 32
}
