// Makes up goblins as goblin.made_up does, but many at a time, and already packed.
part proofs/census

import splitmix
import ./goblin { Clan, Trade, first_state, thrown }
import ./names { endings, middles, openings, tail_bits }
import ./record { Record, Width, all_in }

// How many goblins are made up side by side.
const lanes = 8

// How many are made up between one pass over their records and the next.
const batch_size = 8 * lanes

// The record of the goblin with this number.
pub spec fn record_for(seed: u64, number: u64) -> Record {
  opaque

  claim result.number == number

  record_of(number, rolls_for(seed, number))
}

// It's the goblin that the plain code makes up.
pub proof fn a_record_is_its_goblin(seed: u64, number: u64) {
  claim record_for(seed, number).goblin() == goblin.made_up(seed, number)

  spec state = first_state(seed, number)
  spec (opening, middle, ending) = (
    thrown(state, 1, openings.size),
    thrown(state, 2, middles.size),
    thrown(state, 3, endings.size),
  )
  a_choice_spells_its_name(opening, middle, ending)
  record.details_read_back(
    thrown(state, 4, 8),
    thrown(state, 5, 8),
    1 + thrown(state, 6, 120),
    thrown(state, 7, 48),
    shinies_rolled(state),
    record_for(seed, number),
  )
  prove record_for(seed, number).name == names.code_of_choice(u16(choice_rolled(state)))
  prove goblin.is_rolled_from(state, record_for(seed, number).goblin())
}

pub spec fn is_member(seed: u64, goblins: Size, one: Record) -> Bool {
  1 <= one.number <= goblins and one == record_for(seed, one.number)
}

// Adds the records of `count` goblins, from number `first` on.
pub fn add_records(seed: u64, first: u64, count: Size, width: Width, edit records: List<u8>) {
  claim records.size == (old records).size + count * width
  claim (old records).is_prefix_of(records)
  claim every place in 0..count {
    is_made_up(seed, first + place, width, all_in(records[(old records).size..], width).get(place))
  }

  records.grow_by(count * width, 0)
  edit added = records.last_items(count * width)
  var numbers = [u64(0); batch_size], rolls = [u64(0); batch_size]
  for batch in 0..count.ceil_div(batch_size) {
    start = batch * batch_size
    size = min(batch_size, count - start)
    for k in 0..size { numbers[k] = first + u64(start + k) }
    prove every k in 0..size { numbers[k] == first + start + k }
    roll_batch(seed, numbers, size, edit rolls)
    for k in 0..size {
      invariant every place in 0..start + k {
        is_made_up(seed, first + place, width, all_in(added, width).get(place))
      }

      prove record_of(numbers[k], rolls[k]) == record_for(seed, numbers[k])
      record_of(numbers[k], rolls[k]).store(edit added, width, start + k)
    }
  }
}

// Whether this is the goblin's record, if its number fits the width.
pub spec fn is_made_up(seed: u64, number: Int, width: Width, stored: Record?) -> Bool {
  not (0 <= number < 1 << 64)
    or not record_for(seed, u64(number)).fits(width)
    or stored == record_for(seed, u64(number))
}

// Returns the place of the first record that isn't one of the census's goblins, if there is one.
pub fn find_stranger(seed: u64, goblins: Size, records: [u8], width: Width) -> Int? {
  spec all = all_in(records, width)
  claim if result is some(place) {
    0 <= place < all.size and not is_member(seed, goblins, all[place])
  }

  claim every place in 0..(result else all.size) { is_member(seed, goblins, all[place]) }

  count = records.size / width
  var numbers = [u64(0); batch_size], rolls = [u64(0); batch_size]
  for batch in 0..count.ceil_div(batch_size) {
    invariant every place in 0..min(batch * batch_size, count) {
      is_member(seed, goblins, all[place])
    }

    start = batch * batch_size
    size = min(batch_size, count - start)
    for k in 0..size {
      invariant every done in 0..k { numbers[done] == all[start + done].number }

      numbers[k] = record.load(records, width, start + k).number
    }

    roll_batch(seed, numbers, size, edit rolls)
    for k in 0..size {
      invariant every place in 0..start + k { is_member(seed, goblins, all[place]) }

      is_known = 1 <= numbers[k] <= u64(goblins)
        and record.load(records, width, start + k) == record_of(numbers[k], rolls[k])
      if not is_known { return start + k }
    }
  }

  none
}

// A goblin's rolls are its details, with its choice of syllables above them.
inline fn record_of(number: u64, rolls: u64) -> Record {
  Record { name: names.code_of_choice(u16.wrap(rolls >> 32)), number, details: u32.wrap(rolls) }
}

simd fn roll_batch(
  seed: u64,
  numbers: [u64; batch_size],
  size: Size,
  edit rolls: [u64; batch_size],
) {
  claim every k in 0..min(size, batch_size) { rolls[k] == rolls_for(seed, numbers[k]) }

  // With the states made first, each pass has a shorter chain of multiplications to wait for.
  mixed_seed = splitmix.mix(seed)
  rows = min(size, batch_size).ceil_div(lanes)
  for done in 0..rows {
    invariant every k in 0..done * lanes { rolls[k] == first_state(seed, numbers[k]) }

    at = done * lanes
    var row = [u64(0); lanes]
    for k in 0..lanes { row[k] = numbers[at + k] }
    for k in 0..lanes {
      row[k] = mixed_seed ^ splitmix.mix(row[k] +% splitmix.increment)
    }

    for k in 0..lanes { rolls[at + k] = row[k] }
  }

  spec states = rolls
  for done in 0..rows {
    invariant every k in 0..rows * lanes {
      rolls[k] == if k < done * lanes { rolled(states[k]) } else { states[k] }
    }

    at = done * lanes
    var row = [u64(0); lanes]
    for k in 0..lanes { row[k] = rolls[at + k] }
    for k in 0..lanes { row[k] = rolls_of(row[k]) }

    for k in 0..lanes { rolls[at + k] = row[k] }
  }
}

inline fn rolls_of(state: u64) -> u64 {
  claim result == rolled(state)

  opening = roll(state, 1, u32(openings.size))
  tail = roll(state, 2, u32(middles.size)) * u64(endings.size) + roll(state, 3, u32(endings.size))
  details = record.details_of(
    clan: roll(state, 4, u32(Clan.all.size)),
    trade: roll(state, 5, u32(Trade.all.size)),
    age: 1 + roll(state, 6, 120),
    teeth: roll(state, 7, 48),
    shinies: roll(state, 8, 100) * roll(state, 9, 100),
  )

  (((opening << tail_bits) | tail) << 32) | details
}

// Gives what goblin.roll does on this turn. Vectors have no `mul_high`, so it's done in halves.
inline fn roll(state: u64, turn: u64, sides: u32) -> u64 {
  proved require 2 <= sides <= 128
  claim result == thrown(state, turn, sides) and result < sides

  bits = splitmix.mix(state +% turn *% splitmix.increment)
  if sides.is_power_of_two() { return bits >> (65 - sides.bit_width()) }
  ((bits >> 32) * u64(sides) + (((bits & 0xffff_ffff) * u64(sides)) >> 32)) >> 32
}
