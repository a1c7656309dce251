// Checks that a block is one that the sort could have written. A checksum only catches accidents,
// and the sort relies on all of this.
import ./block { Header }
import ./ledger { Job, Ledger }
import ./names
import ./polyphase { Rank }
import ./record { Width, all_in }

// Whether the records are numbered as this block of the census should be, and all have names.
pub fn is_census_block(job: Job, index: Size, records: [u8]) -> Bool {
  claim if result {
    records.size <= job.capacity() * job.width() and records.size % job.width() == 0
  }

  claim if result {
    every place, one in all_in(records, job.width()) {
      one.number == index * job.capacity() + 1 + place and one.name < names.code_limit
    }
  }

  (width, counted) = (job.width(), index * job.capacity())
  count = min(job.capacity(), job.goblins - counted)
  if records.size != count * width { return false }
  for place in 0..count {
    one = record.load(records, width, place)
    if Int(one.number) != counted + 1 + place or one.name >= names.code_limit { return false }
  }

  true
}

// Whether the block that's next on this input agrees with the ledger. Only the end of a run leaves
// a block short, and the tape ends with its last run.
pub fn fits_ledger(header: Header, ledger: Ledger, rank: Rank) -> Bool {
  reel = ledger.reels[ledger.tally.input_drive(rank)]
  ends_last_run = header.ends_run and ledger.tally.inputs[rank].real == 0
  reel.taken < header.count
    and (header.ends_run or header.count == ledger.job.capacity())
    and ends_last_run == (reel.start + 1 == reel.end)
}

// Whether the records are strictly in order, and all have names and numbers.
pub fn is_run(records: [u8], width: Width) -> Bool {
  claim result == record.is_run(all_in(records, width))

  spec all = all_in(records, width)

  // The literals give a copy for each usual width.
  is_rising = match width {
    9 => do_keys_rise(records, 9)
    10 => do_keys_rise(records, 10)
    else => record.find_misplaced(none, records, width) is none
  }

  prove is_rising == record.is_rising([record.before_all] + all)
  prove is_rising
    == (record.is_rising(all) and (all.size == 0 or record.comes_before(record.before_all, all[0])))
  proof if is_rising { record.rises_throughout(all) }
  count = records.size / width
  is_rising and (count == 0 or record.load(records, width, count - 1).name < names.code_limit)
}

// A narrow record's last eight bytes have its name and its number, above some of its details.
inline fn do_keys_rise(records: [u8], width: Width) -> Bool {
  proved require width <= 10
  claim result == record.is_rising([record.before_all] + all_in(records, width))

  spec all = [record.before_all] + all_in(records, width)
  details: u64 = if width == 9 { 0xff_ffff } else { 0xffff }
  var last: u64 = 0
  for place in 0..records.size / width {
    invariant record.is_rising(all[..place + 1])
    invariant if width == 9 {
      last / 0x100_0000 == all[place].name * 0x100_0000 + all[place].number
        and all[place].number < 0x100_0000
    } else {
      last / 0x1_0000 == all[place].name * 0x1_0000_0000 + all[place].number
        and all[place].number < 0x1_0000_0000
    }

    key = records.load_le64(place * width + width - 8)
    proof record.record_at(records, width, place)
    proof record.key_of(records[place * width..][..width])
    prove (key > (last | details)) == record.comes_before(all[place], all[place + 1]) by {
      cases width
    }

    if key <= (last | details) { return false }
    last = key
  }

  true
}
