// Notices that the user's census has changed while it's being read. Four checks share the work:
//
// - `Reading.read_piece` catches a file that has grown, so that every reading ends.
// - `Reading.refuse_mix` ends the first reading, before the room is touched. It catches a new size
//   or time, and any change to the bytes that have been read. What passes is the *first version*.
// - `CensusFile.records` catches what can't go on tape, which the first version didn't have: a line
//   that's bad or too long, or too few lines. A change that leaves a sound census gets past it.
// - `Reading.refuse_other_version` catches all the rest. It comes before each checkpoint that's
//   saved while the census is written on tape, so none relies on a goblin from another version.
import io
import sha256 { Sha256 }
import system { Disk }

pub data Changed {}

pub Changed is Shown {
  fn text(self) -> LogLine { "the census changed while it was being read" }
}

// One pass through a file that had `file_size` bytes. `hash` has had all that's been read.
pub type Reading {
  file_size: Size,
  piece_size: Size,
  hash: Sha256 = Sha256.new(),
  pub readonly has_ended: Bool = false,
}

pub fn Reading.new(file: io.File, piece_size: Size) -> Reading {
  Reading { file_size: file.size(), piece_size }
}

pub fn Reading.digest(self) -> [u8; 32] { @hash.digest() }

// Adds the file's next piece to `buffer`. This reads as a tape's file does, without a wait.
pub fn Reading.read_piece(edit self, file: io.File, edit buffer: List<u8>) {
  kept = buffer.size
  buffer.grow_by(@piece_size, 0)
  match Disk.read_at(file.handle, @hash.size(), edit buffer[kept..]) {
    :ok(size) => {
      buffer.truncate(kept + size)
      @hash.add(buffer[kept..])
      @has_ended = size == 0
      if @hash.size() > @file_size { fail Changed {} }
    }
    :failed(reason) => {
      buffer.truncate(kept)
      fail file.error(reason)
    }
  }
}

// Fails unless all that has been read is one version of the file. A change can keep the size and
// time, but if it split the reading, then the part that came before it no longer reads the same.
pub fn Reading.refuse_mix(self, file: io.File, first: io.Stat) {
  var again = Sha256.new()
  file.read_with(max_bytes: @hash.size(), piece => again.add(piece)) catch e {
    if e.reason is :busy { fail Changed {} }  // It shrank as it was read.
    fail e
  }

  if again.digest() != @digest() or file.stat() != first { fail Changed {} }
}

// If what has been read and the rest of the file make up the first digest, then what has been read
// is the start of the first version, whatever has happened to the file in between.
pub fn Reading.refuse_other_version(self, file: io.File, first_digest: [u8; 32]) {
  var rest = copy self, piece = List<u8>()
  while not rest.has_ended {
    piece.clear()
    rest.read_piece(file, edit piece)
  }

  if rest.digest() != first_digest { fail Changed {} }
}
