// Checks that a card or a block is one that the sort could have written. A checksum only catches
// accidents, and the sort relies on all of this.
import ./block { Header }
import ./checkpoint { Checkpoint }
import ./ledger { Job, Ledger, census_drive }
import ./names
import ./own_record
import ./polyphase { Drive, Rank }
import ./record { Width, all_in }

// No sort comes near these, which leave room to count on. The second is in bytes.
const max_serial = 1 << 32
const max_tape_size = 1 << 53

// Whether the sort can carry on from this checkpoint. If it only has the wrong place on a tape,
// that shows in the blocks or the roll call.
pub fn is_checkpoint(saved: Checkpoint) -> Bool {
  tally = saved.ledger.tally
  is_tally_in_stage = match saved.ledger.stage {
    :counting | :dealing => tally.output_drive == census_drive and tally.output.total() == 0
    :merging => tally.level > 0
    :finished => tally.level == 0
  }

  // Each phase begins with a checkpoint.
  saved.ledger.phase <= saved.serial <= max_serial
    and is_tally_in_stage
    and [0, 1, 2, 3].all(drive => does_reel_fit(saved.ledger, drive))
}

// Whether a tape's positions and its runs fit the census, and each other.
fn does_reel_fit(ledger: Ledger, drive: Drive) -> Bool {
  (reel, pile) = (ledger.reels[drive], ledger.tally.pile_on(drive))
  most_blocks = min(ledger.job.blocks(), max_tape_size / ledger.job.shape().size())
  if not (reel.start <= reel.end <= most_blocks) { return false }
  if pile.total() > max(most_blocks, 1) { return false }

  // The first release only had made-up goblins.
  if ledger.job.own is not none and not reel.is_packed { return false }

  // A run that's being merged has been taken off its input's pile, and put on the output's.
  if reel.is_in_run {
    return ledger.stage is :merging and not ledger.is_output(drive) and ledger.tally.output.real > 0
  }

  has_census = drive == census_drive and ledger.stage is :counting | :dealing
  reel.is_spent() or pile.real > 0 or has_census
}

// Whether the records are numbered as this block of the census should be, and all have names.
pub fn is_made_up_census_block(job: Job, index: Size, records: [u8]) -> Bool {
  claim if result {
    records.size <= job.capacity() * job.made_up_width() and records.size % job.made_up_width() == 0
  }

  claim if result {
    every place, one in all_in(records, job.made_up_width()) {
      one.number == index * job.capacity() + 1 + place and one.name < names.code_limit
    }
  }

  (width, counted) = (job.made_up_width(), index * job.capacity())
  count = min(job.capacity(), job.goblins - counted)
  if records.size != count * width { return false }
  for place in 0..count {
    one = record.load(records, width, place)
    if Int(one.number) != counted + 1 + place or one.name >= names.code_limit { return false }
  }

  true
}

// The same, for a census of the user's own.
pub fn is_own_census_block(job: Job, index: Size, records: [u8]) -> Bool {
  (size, counted) = (job.record_size(), index * job.capacity())
  count = min(job.capacity(), job.goblins - counted)
  if records.size != count * size { return false }
  for at in 0..count {
    one = records.chunk(at, size)
    if own_record.place_in(one) != u64(counted + at) or not own_record.is_sound(one) {
      return false
    }
  }

  true
}

// Whether the block that's next on this input agrees with the ledger. Only the end of a run leaves
// a block short, and the tape ends with its last run.
pub fn fits_ledger(header: Header, ledger: Ledger, rank: Rank) -> Bool {
  reel = ledger.reels[ledger.tally.input_drive(rank)]
  ends_last_run = header.ends_run and ledger.tally.inputs[rank].real == 0
  reel.has(reel.start)
    and reel.taken < header.count
    and (header.ends_run or header.count == ledger.job.capacity())
    and ends_last_run == (reel.start + 1 == reel.end)
}

// Whether the records are strictly in order, and all have names and numbers.
pub fn is_run(records: [u8], width: Width) -> Bool {
  claim result == record.is_run(all_in(records, width))

  spec all = all_in(records, width)

  // The literals give a copy for each usual width.
  is_rising = match width {
    9 => do_keys_rise(records, 9)
    10 => do_keys_rise(records, 10)
    else => record.find_misplaced(none, records, width) is none
  }

  prove is_rising == record.is_rising([record.before_all] + all)
  count = records.size / width
  is_rising and (count == 0 or record.load(records, width, count - 1).name < names.code_limit)
}

// This runs for every goblin in every phase, so it takes eight at a time.
inline fn do_keys_rise(records: [u8], width: Width) -> Bool {
  proved require width <= 10
  claim result == record.is_rising([record.before_all] + all_in(records, width))

  spec all = [record.before_all] + all_in(records, width)
  count = records.size / width
  if count == 0 { return true }
  if key(records, width, 0) <= details(width) { return false }

  var done: Size = 1
  while done + 8 <= count {
    invariant 1 <= done <= count and record.is_rising(all[..done + 1])

    window = records[(done - 1) * width..][..9 * width]
    for k in 0..8 {
      invariant record.is_rising(all[..done + k + 1])

      proof keys_compare(records, width, done + k)
      if not rises_at(window, width, k + 1) { return false }
    }

    done += 8
  }

  for place in done..count {
    proof keys_compare(records, width, place)
    if not rises_at(records, width, place) { return false }
  }

  true
}

// A narrow record's last eight bytes have its name and its number, above some of its details.
inline fn key(records: [u8], width: Width, place: Int) -> u64 {
  records.load_le64(place * width + width - 8)
}

inline fn details(width: Width) -> u64 {
  if width == 9 { 0xff_ffff } else { 0xffff }
}

inline fn rises_at(records: [u8], width: Width, place: Int) -> Bool {
  key(records, width, place) > (key(records, width, place - 1) | details(width))
}

proof fn keys_compare(records: [u8], width: Width, place: Int) {
  require width <= 10, 0 <= place < records.size / width, records.size <= 1 << 48

  spec all = [record.before_all] + all_in(records, width)
  claim record.comes_before(all[place], all[place + 1])
    == if place == 0 {
      key(records, width, 0) > details(width)
    } else {
      rises_at(records, width, place)
    }

  spec previous = max(place - 1, 0)
  record.record_at(records, width, place)
  record.record_at(records, width, previous)
  record.key_of(records[place * width..][..width])
  record.key_of(records[previous * width..][..width])
}
