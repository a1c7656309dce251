// The file that stands for one tape. A block is too small to be worth a system call, so the file is
// read and written in larger pieces.
import io
import system { Disk }

pub type PieceSize = Int where 1 <= it <= 1 << 16

pub const usual_piece_size = 64 * 1024

// `piece` has the tape's bytes from `at` on. If `is_writing`, the file doesn't have them yet.
// `is_written` says whether this program has ever written on the tape.
pub type TapeFile {
  file: io.File,
  piece_size: PieceSize,
  piece: List<u8> = [],
  at: Size = 0,
  is_writing: Bool = false,
  is_written: Bool = false,
  pub readonly needs_sync: Bool = false,
}
  // A sync is never skipped while a write is being held back.
  claim @needs_sync or not @is_writing or @piece.is_empty()

// The byte that's being held back for this place in the file, if there is one.
spec fn TapeFile.held(self, place: Int) -> u8? {
  if @is_writing { @piece.get(place - @at) } else { none }
}

spec fn was_written(place: Int, byte: u8) -> Bool {
  any io.File.write_at(_, at, bytes) returned _ { bytes.get(place - at) == byte }
}

// Whether all that was being held back has been given to the file.
spec fn has_written(was: TapeFile) -> Bool {
  not was.is_writing
    or was.piece.is_empty()
    or any io.File.write_at(_, at, bytes) returned _ { at == was.at and bytes == was.piece }
}

pub fn TapeFile.new(take file: io.File, piece_size: PieceSize = usual_piece_size) -> TapeFile {
  TapeFile { file, piece_size }
}

pub fn TapeFile.is_blank(self) -> Bool { not @is_written and @file.size() == 0 }

// Returns false if the tape ends first.
pub fn TapeFile.read(edit self, at: Size, edit bytes: [u8]) -> Bool {
  // It sees the writes that were held back, and changes the file in no other way.
  claim before Disk.read_at(_, _, _) { has_written(old self) }
  claim before io.File.write_at(_, place, data) {
    (old self).is_writing and place == old @at and data == old @piece
  }

  claim never uses files except [Disk.read_at, io.File.write_at]
  claim @needs_sync == old @needs_sync

  @flush()
  var done = 0
  while done < bytes.size {
    next = at + done
    if not (@at <= next < @at + @piece.size) { @read_piece(next - next % @piece_size) }
    if next >= @at + @piece.size { return false }
    part = @piece[next - @at..].first_items(bytes.size - done)
    bytes[done..][..part.size].copy_from(part)
    done += part.size
  }

  true
}

// Unlike `File.read_at`, `Disk.read_at` isn't a wait, which the hardware's reads mustn't be.
fn TapeFile.read_piece(edit self, at: Size) {
  proved require not @is_writing

  @at = at
  @piece.grow_to(@piece_size, 0)
  match Disk.read_at(@file.handle, at, edit @piece) {
    :ok(size) => @piece.truncate(size)
    :failed(reason) => {
      @piece.clear()
      fail @file.error(reason)
    }
  }
}

pub fn TapeFile.write(edit self, at: Size, bytes: [u8]) {
  // The file is only given these bytes and those that were held back, each in its own place, and
  // isn't cut off before them.
  claim before io.File.write_at(_, start, data) {
    every k, byte in data {
      bytes.get(start + k - at) == byte or (old self).held(start + k) == byte
    }
  }

  claim before io.File.resize(_, size) { size == at and not old @is_written }
  claim never uses files except [io.File.size, io.File.resize, io.File.write_at]

  // Each byte is written or held back, and the next sync won't be skipped.
  claim if succeeds {
    @needs_sync and every k, byte in bytes { @held(at + k) == byte or was_written(at + k, byte) }
  }

  claim if succeeds and old @is_writing {
    every k, byte in old @piece { @held(old @at + k) == byte or was_written(old @at + k, byte) }
  }

  // What an earlier program wrote but failed to sync may stay lost until it's cut off. After that,
  // it's much quicker to write over a file than to shrink it and let it grow again.
  if not @is_written and @file.size() > at { @file.resize(at) }
  @is_written = true
  @needs_sync = true

  if not @is_writing or at != @at + @piece.size {
    @flush()
    @piece.clear()
    @piece.reserve_exact(@piece_size)
    (@at, @is_writing) = (at, true)
  }

  // A piece ends at a multiple of its size, so that whole pages are written.
  var done = 0
  while done < bytes.size {
    invariant 0 <= done <= bytes.size
      and @is_writing
      and @needs_sync
      and @at + @piece.size == at + done

    part = bytes[done..].first_items(@piece_size - (at + done) % @piece_size)
    @piece.extend(part)
    done += part.size
    if (at + done) % @piece_size == 0 { @write_piece() }
  }
}

fn TapeFile.write_piece(edit self) {
  @file.write_at(@at, @piece)
  @at += @piece.size
  @piece.clear()
}

fn TapeFile.flush(edit self) {
  if @is_writing and not @piece.is_empty() { @write_piece() }
  @is_writing = false
}

// Makes all that has been written durable.
pub fn TapeFile.sync(edit self) {
  claim before Disk.sync(handle, _) { handle == (old self).file.handle and has_written(old self) }
  claim before io.File.write_at(_, _, _) { not Disk.sync called }
  claim @needs_sync == (old @needs_sync and not Disk.sync returned :done)
  claim if succeeds { not @needs_sync }

  if not @needs_sync { return }
  @flush()
  sync_contents(@file)
  @needs_sync = false
}

// Unlike `File.sync`, this leaves out the file's times, which would cost a write to the journal.
pub fn sync_contents(file: io.File) {
  if Disk.sync(file.handle, whole: false) is :failed(reason) { fail file.error(reason) }
}
