// The format of a block, which is what a drive reads or writes at a time. A run starts a new block.
//
//   4 bytes   the CRC-32C of the block's label, followed by the rest of the block
//   2 bytes   how many goblins it has
//   1 byte    1 if it's the last block of a run, and otherwise 0
//   1 byte    0
//   the rest  the goblins' records, padded with zeros to the size that all of a tape's blocks have
//
// The label isn't stored. A reader says which block it expects, so one that's left over from an
// earlier pass, or is on the wrong tape or in the wrong place, fails its checksum.
import crc
import ./own_record
import ./polyphase { Drive }

pub const header_size = 8

// How many goblins fit in a block. Working memory holds four blocks, and a few thousand goblins.
pub type Capacity = Int where 1 <= it <= max_capacity

pub const max_capacity = 1024

// How many bytes each record of a tape has, whatever kind of record it is.
pub type RecordSize = Int where 1 <= it <= own_record.max_size

// What all of a tape's blocks have in common.
pub data Shape { capacity: Capacity, record_size: RecordSize }

pub fn Shape.size(self) -> Size { header_size + @capacity * @record_size }

// `pass` counts the times that a tape was rewound to be written again, on any drive.
pub data Label { drive: Drive, pass: Size, index: Size }

pub data Header { count: Capacity, ends_run: Bool }

pub fn encode(label: Label, shape: Shape, records: [u8], ends_run: Bool) -> List<u8> {
  require shape.record_size <= records.size <= shape.capacity * shape.record_size

  var bytes = List<u8>()
  bytes.reserve(shape.size())
  bytes.put_le32(0)
  bytes.put_le16(u16(records.size / shape.record_size))
  bytes.put_le16(u16(Int(ends_run)))
  bytes.extend(records)
  bytes.grow_to(shape.size(), 0)
  bytes.store_le32(0, checksum(label, bytes[4..]))
  bytes
}

// Returns none if the bytes are damaged, or aren't the block with this label.
pub fn decode(label: Label, shape: Shape, bytes: [u8]) -> Header? {
  claim never panics
  claim if result is some(header) { 1 <= header.count <= shape.capacity }

  if bytes.size != shape.size() { return none }
  if bytes.load_le32(0) != checksum(label, bytes[4..]) { return none }
  count = Int(bytes.load_le16(4))
  if count < 1 or count > shape.capacity { return none }
  Header { count, ends_run: bytes[6] == 1 }
}

pub proof fn a_block_reads_back(label: Label, shape: Shape, records: [u8], header: Header) {
  require records.size == header.count * shape.record_size, header.count <= shape.capacity
  claim decode(label, shape, encode(label, shape, records, header.ends_run)) == header
  claim header.records(encode(label, shape, records, header.ends_run), shape.record_size) == records
}

// The records in the bytes of a block that has this header.
pub fn Header.records(self, bytes: [u8], record_size: RecordSize) -> [u8] {
  bytes[header_size..][..@count * record_size]
}

fn checksum(label: Label, contents: [u8]) -> u32 {
  var label_bytes = [u8(0); 17]
  label_bytes.store_le64(0, u64(label.index))
  label_bytes.store_le64(8, u64(label.pass))
  label_bytes[16] = u8(label.drive)
  crc.crc32c(crc.crc32c(0, label_bytes), contents)
}
