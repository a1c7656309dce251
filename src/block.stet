// The format of a block, which is what a drive reads or writes at a time. A run starts a new block.
//
//   4 bytes   the CRC-32C of the block's label, followed by the rest of the block
//   2 bytes   how many goblins it has
//   1 byte    1 if it's the last block of a run, and otherwise 0
//   1 byte    0
//   the rest  the goblins' records, padded with zeros to the size that all of a tape's blocks have
//
// The label isn't stored. A reader says which block it expects, so one that's left over from an
// earlier pass, or is on the wrong tape or in the wrong place, fails its checksum.
import crc
import ./goblin { Goblin, record_size }
import ./polyphase { Drive }

const header_size = 8

// How many goblins fit in a block. Working memory holds four blocks, and a few thousand goblins.
pub type Capacity = Int where 1 <= it <= 1024

// `pass` counts the times that a tape was rewound to be written again, on any drive.
pub data Label { drive: Drive, pass: Size, index: Size }

pub data Block { goblins: List<Goblin> = [], ends_run: Bool = false }

pub fn size(capacity: Capacity) -> Size { header_size + capacity * record_size }

pub fn encode(label: Label, capacity: Capacity, goblins: [Goblin], ends_run: Bool) -> List<u8> {
  require 1 <= goblins.size <= capacity

  var bytes = List.filled(size(capacity), u8(0))
  bytes.store_le16(4, u16(goblins.size))
  bytes[6] = u8(Int(ends_run))
  for i, goblin in goblins {
    at = header_size + i * record_size
    goblin.store(edit bytes[at..at + record_size])
  }

  bytes.store_le32(0, checksum(label, bytes[4..]))
  bytes
}

// Returns none if the bytes are damaged, or aren't the block with this label.
pub fn decode(label: Label, capacity: Capacity, bytes: [u8]) -> Block? {
  claim never panics
  claim if result is some(block) { 1 <= block.goblins.size <= capacity }

  if bytes.size != size(capacity) { return none }
  if bytes.load_le32(0) != checksum(label, bytes[4..]) { return none }
  count = Int(bytes.load_le16(4))
  if count < 1 or count > capacity { return none }

  var goblins = List<Goblin>()
  goblins.reserve(count)
  for i in 0..count {
    at = header_size + i * record_size
    goblins.push(try goblin.load(bytes[at..at + record_size]))
  }

  Block { goblins, ends_run: bytes[6] == 1 }
}

fn checksum(label: Label, contents: [u8]) -> u32 {
  var label_bytes = [u8(0); 17]
  label_bytes.store_le64(0, u64(label.index))
  label_bytes.store_le64(8, u64(label.pass))
  label_bytes[16] = u8(label.drive)
  crc.crc32c(crc.crc32c(0, label_bytes), contents)
}
