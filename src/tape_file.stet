// The file that stands for one tape. A block is too small to be worth a system call, so the file is
// read and written in larger pieces.
import io
import system { Disk }

pub type PieceSize = Int where 1 <= it <= 1 << 16

pub const usual_piece_size = 64 * 1024

// `piece` has the tape's bytes from `at` on. If `is_writing`, the file doesn't have them yet.
// `is_written` says whether this program has ever written on the tape.
pub type TapeFile {
  file: io.File,
  piece_size: PieceSize,
  piece: List<u8> = [],
  at: Size = 0,
  is_writing: Bool = false,
  is_written: Bool = false,
  needs_sync: Bool = false,
}

pub fn TapeFile.new(take file: io.File, piece_size: PieceSize = usual_piece_size) -> TapeFile {
  TapeFile { file, piece_size }
}

pub fn TapeFile.is_blank(self) -> Bool { not @is_written and @file.size() == 0 }

// Returns false if the tape ends first.
pub fn TapeFile.read(edit self, at: Size, edit bytes: [u8]) -> Bool {
  @flush()
  var done = 0
  while done < bytes.size {
    next = at + done
    if not (@at <= next < @at + @piece.size) { @read_piece(next - next % @piece_size) }
    if next >= @at + @piece.size { return false }
    part = @piece[next - @at..].first_items(bytes.size - done)
    bytes[done..][..part.size].copy_from(part)
    done += part.size
  }

  true
}

// Unlike `File.read_at`, `Disk.read_at` isn't a wait, which the hardware's reads mustn't be.
fn TapeFile.read_piece(edit self, at: Size) {
  @at = at
  @piece.grow_to(@piece_size, 0)
  match Disk.read_at(@file.handle, at, edit @piece) {
    :ok(size) => @piece.truncate(size)
    :failed(reason) => {
      @piece.clear()
      fail @file.error(reason)
    }
  }
}

pub fn TapeFile.write(edit self, at: Size, bytes: [u8]) {
  // What an earlier program wrote but failed to sync may stay lost until it's cut off. After that,
  // it's much quicker to write over a file than to shrink it and let it grow again.
  if not @is_written and @file.size() > at { @file.resize(at) }
  @is_written = true
  @needs_sync = true

  if not @is_writing or at != @at + @piece.size {
    @flush()
    @piece.clear()
    @piece.reserve_exact(@piece_size)
    (@at, @is_writing) = (at, true)
  }

  // A piece ends at a multiple of its size, so that whole pages are written.
  var done = 0
  while done < bytes.size {
    part = bytes[done..].first_items(@piece_size - (at + done) % @piece_size)
    @piece.extend(part)
    done += part.size
    if (at + done) % @piece_size == 0 { @write_piece() }
  }
}

fn TapeFile.write_piece(edit self) {
  @file.write_at(@at, @piece)
  @at += @piece.size
  @piece.clear()
}

fn TapeFile.flush(edit self) {
  if @is_writing and not @piece.is_empty() { @write_piece() }
  @is_writing = false
}

// Makes all that has been written durable.
pub fn TapeFile.sync(edit self) {
  if not @needs_sync { return }
  @flush()
  sync_contents(@file)
  @needs_sync = false
}

// Unlike `File.sync`, this leaves out the file's times, which would cost a write to the journal.
pub fn sync_contents(file: io.File) {
  if Disk.sync(file.handle, whole: false) is :failed(reason) { fail file.error(reason) }
}
