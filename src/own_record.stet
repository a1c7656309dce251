// One of the user's own goblins, as it's kept on tape and in working memory.
//
//   8 bytes    its place in the file, little-endian
//   the rest   its line, padded with zeros to the size of the census's longest
import ./own_goblin { Column, Key, max_line_size }

const place_size = 8

// How many bytes each record has, in one census of the user's own.
pub type OwnRecordSize = Int where place_size <= it <= max_size

pub const max_size = place_size + max_line_size

pub fn size_for(longest_line: Size) -> OwnRecordSize { place_size + longest_line }

pub fn add(place: u64, line: [u8], size: OwnRecordSize, edit records: List<u8>) {
  require size_for(line.size) <= size

  records.put_le64(place)
  records.extend(line)
  records.grow_by(size - size_for(line.size), 0)
}

pub fn place_in(record: [u8]) -> u64 { record.load_le64(0) }

pub fn line_in(record: [u8]) -> [u8] { record[place_size..].cut(0).0 }

pub fn is_sound(record: [u8]) -> Bool { own_goblin.find_flaw(line_in(record)) is none }

pub fn key_of(record: [u8], order: Column) -> Key {
  own_goblin.key(line_in(record), place_in(record), order)
}

// The records that these bytes stand for.
pub spec fn all_in(bytes: [u8], size: OwnRecordSize) -> [[u8]] {
  opaque

  claim result.size == bytes.size / size

  range_list(0, bytes.size / size).map(at => bytes[at * size..][..size])
}

// Whether the records are all goblins, and are strictly in order.
pub fn is_run(records: [u8], size: OwnRecordSize, order: Column) -> Bool {
  var last: Key? = none
  for record in records.chunks(size) {
    next = key_of(record, order)
    if not is_sound(record) or (last is some(previous) and previous >= next) { return false }
    last = next
  }

  true
}

// Sorts a memoryful of the census into a run.
pub fn sorted(records: [u8], size: OwnRecordSize, order: Column) -> List<u8> {
  require records.size % size == 0
  claim result.size == records.size
  claim is_permutation(all_in(result, size), all_in(records, size))

  unsorted = List.filled_by(records.size / size, at => records[at * size..][..size])
  in_order = unsorted.sorted_by(record => key_of(record, order))
  var run = List<u8>()
  for at, record in in_order {
    invariant run.size == at * size and all_in(run, size) == in_order[..at]

    proof one_more(run, record, size)
    run.extend(record)
  }

  run
}

pub proof fn whole_records(count: Int, size: OwnRecordSize) {
  require count >= 0
  claim count * size % size == 0 and count * size / size == count
}

proof fn one_more(records: [u8], record: [u8], size: OwnRecordSize) {
  require records.size % size == 0, record.size == size
  claim all_in(records + record, size) == all_in(records, size) + [record]
}

// Adds up to `room` records from the fronts of three runs to `output`, in order, and returns how
// many it took from each. Like the merge of made-up goblins, it stops as soon as it empties one.
pub fn merge(
  inputs: [[u8]; 3],
  size: OwnRecordSize,
  order: Column,
  room: Size,
  edit output: List<u8>,
) -> [Size; 3] {
  require room > 0
  claim every rank in 0..3 { result[rank] * size <= inputs[rank].size }
  claim 0 < result[0] + result[1] + result[2] <= room
  claim output.size == (old output).size + (result[0] + result[1] + result[2]) * size

  var taken: [Size; 3] = [0; 3], fronts: [Key?; 3] = [none; 3]
  for rank, input in inputs {
    if not input.is_empty() { fronts[rank] = key_of(input[..size], order) }
  }

  for done in 0..room {
    invariant taken[0] + taken[1] + taken[2] == done
    invariant every rank in 0..3 { taken[rank] * size <= inputs[rank].size }
    invariant output.size == (old output).size + done * size

    rank = lowest(fronts)
    rest = inputs[rank][taken[rank] * size..]
    output.extend(rest[..size])
    taken[rank] += 1
    if rest.size == size { break }
    fronts[rank] = key_of(rest[size..][..size], order)
  }

  taken
}

fn lowest(keys: [Key?; 3]) -> Int {
  if leads(keys[0], keys[1]) and leads(keys[0], keys[2]) {
    0
  } else if leads(keys[1], keys[2]) {
    1
  } else {
    2
  }
}

fn leads(one: Key?, other: Key?) -> Bool {
  one is some(key) and (other is not some(rival) or key <= rival)
}
