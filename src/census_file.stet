// Reads the file that has the user's own census, a piece at a time. It's read twice to be checked,
// and again as the machine writes it on tape.
import file_details
import file_trees
import io
import sha256 { Sha256 }
import system { Disk }
import ./fingerprint { Fingerprint }
import ./goblin
import ./own_goblin { Flaw, max_line_size }
import ./own_record { OwnRecordSize }

const byte_order_mark = "\u{feff}"

// A line that hasn't ended within this many bytes is too long.
const line_reach = max_line_size + "\r\n".size

const usual_piece_size = 64 * 1024

pub type LineSize = Int where 0 <= it <= max_line_size

// What a room remembers of a file. `digest` is the SHA-256 of its bytes.
pub data Contents { longest_line: LineSize, digest: [u8; 32], fingerprint: Fingerprint }

pub type BadFile = heading | line(number: Size, Flaw)

pub BadFile is Shown {
  fn text(self) -> LogLine {
    match self {
      :heading => "line 1 of the census: it isn't the heading that `census` prints"
      :line(number, flaw) => "line {number} of the census: {flaw}"
    }
  }
}

pub data Changed {}

pub Changed is Shown {
  fn text(self) -> LogLine { "the census changed while it was being read" }
}

// A place in a file of `file_size` bytes. `hash` has had all that's been read, which ends with
// `buffer`. `lines` and `goblins` count those that come before `buffer[at..]`.
type Cursor {
  file_size: Size,
  piece_size: Size,
  hash: Sha256 = Sha256.new(),
  buffer: List<u8> = [],
  at: Size = 0,
  has_ended: Bool = false,
  lines: Size = 0,
  goblins: Size = 0,
}

// This reads as a tape's file does, without a wait.
fn Cursor.read_piece(edit self, file: io.File) {
  @buffer.remove_range(0, @at)
  @at = 0
  kept = @buffer.size
  @buffer.grow_by(@piece_size, 0)
  match Disk.read_at(file.handle, @hash.size(), edit @buffer[kept..]) {
    :ok(size) => {
      @buffer.truncate(kept + size)
      @hash.add(@buffer[kept..])
      @has_ended = size == 0
      if @hash.size() > @file_size { fail Changed {} }
    }
    :failed(reason) => {
      @buffer.truncate(kept)
      fail file.error(reason)
    }
  }
}

// Passes the next line, and returns where it is in the buffer, without its ending. One that's too
// long may be cut short, but is still too long.
fn Cursor.pass_line(edit self, file: io.File) -> (Size, Size)? {
  while @buffer.size - @at < line_reach and not @has_ended { @read_piece(file) }
  start = @at
  ahead = @buffer[start..].first_items(line_reach)
  if ahead.is_empty() { return none }
  (line, after) = ahead.cut('\n')
  @at += line.size + Int(after is not none)
  @lines += 1
  (start, start + line.size - Int(after is not none and line.ends_with("\r")))
}

fn Cursor.pass_heading(edit self, file: io.File) {
  (start, end) = @pass_line(file) else fail BadFile.heading
  first = @buffer[start..end]
  if (first.strip_prefix(byte_order_mark) else first) != goblin.heading.trim_end().bytes {
    fail BadFile.heading
  }
}

// Gives `use` each goblin's place and line, up to the end of the file or the place `until`.
fn Cursor.read_goblins<E>(edit self, file: io.File, until: Size, use: fn(u64, [u8]) fails E) {
  while @goblins < until {
    (start, end) = @pass_line(file) else return
    line = @buffer[start..end]
    if line.is_empty() { continue }
    if own_goblin.find_flaw(line) is some(flaw) { fail BadFile.line(@lines, flaw) }
    use(u64(@goblins), line)
    @goblins += 1
  }
}

// A file that has been read through, and found to be a census. `cursor` is where the machine's
// reading has got to. After a power cut, it goes back to where it was last confirmed, or else to
// the start.
pub type CensusFile {
  file: io.File,
  pub readonly stat: system.Stat,
  pub readonly goblins: Size,
  pub readonly contents: Contents,
  start: Cursor,
  confirmed: Cursor,
  cursor: Cursor,
}

pub fn open(path: Path, piece_size: Size = usual_piece_size) -> CensusFile {
  file = io.open(path)
  stat = file.stat()
  if stat.kind is :folder { fail file.error(:is_folder) }
  if stat.kind is not :file { fail file.error(:not_file) }
  keep_from_saves(file, path)

  // A line that was torn by a change isn't the one to blame.
  var cursor = Cursor { file_size: file.size(), piece_size }
  (start, contents) = cursor.survey(file) catch BadFile(bad) {
    cursor.refuse_change(file, stat)
    fail bad
  }

  cursor.refuse_change(file, stat)
  goblins = cursor.goblins
  CensusFile { file, stat, goblins, contents, start, confirmed: start, cursor: start }
}

// A save, of the output or of a card, removes a file that has its hidden file's name, unless this
// byte of it is locked. `file_changes.create_temp` documents the number.
const in_use_byte = 1 << 62

// Holds that lock while the file is open, if the file may have such a name. No other is locked, as
// that could get in an editor's way.
fn keep_from_saves(file: io.File, path: Path) {
  is_hidden = has_hidden_name(path) catch _ { true }  // If it can't be told, it may have.
  if not is_hidden and file_details.metadata_of(file).links <= 1 { return }

  // Without the lock, a hard link's other name may go, but the one that was given stays.
  if Disk.lock(file.handle, in_use_byte, 1, :shared) is :failed(reason) and is_hidden {
    fail file.error(reason)
  }
}

fn has_hidden_name(path: Path) -> Bool {
  real = io.real_path(path)
  file_trees.is_unfinished(real.cut_last('/').1 else real)
}

// Reads the whole file, and also returns where its goblins start.
fn Cursor.survey(edit self, file: io.File) -> (Cursor, Contents) {
  @pass_heading(file)
  start = copy self
  var longest_line: LineSize = 0, fingerprint = Fingerprint {}
  @read_goblins(file, Size.largest(), (place, line) => {
    longest_line = max(longest_line, line.size)
    fingerprint.add(place, line)
  })

  (start, Contents { longest_line, digest: @hash.digest(), fingerprint })
}

// Fails unless all that has been read is one version of the file. A change can keep the size and
// time, but if it split the reading, then the part that came before it no longer reads the same.
fn Cursor.refuse_change(self, file: io.File, first: io.Stat) {
  var again = Sha256.new()
  file.read_with(max_bytes: @hash.size(), piece => again.add(piece)) catch e {
    if e.reason is :busy { fail Changed {} }  // It shrank as it was read.
    fail e
  }

  if again.digest() != @hash.digest() or file.stat() != first { fail Changed {} }
}

// Returns the records of `count` goblins, from place `first` on.
pub fn CensusFile.records(edit self, first: Size, count: Size, size: OwnRecordSize) -> List<u8> {
  if @cursor.goblins > first {
    @cursor = if @confirmed.goblins <= first { @confirmed } else { @start }
  }

  var records = List<u8>()
  @cursor.read_goblins(@file, first + count, (place, line) => {
    if own_record.size_for(line.size) > size { fail Changed {} }
    if place >= u64(first) { own_record.add(place, line, size, edit records) }
  }) catch BadFile(_) {
    fail Changed {}
  }

  if @cursor.goblins < first + count { fail Changed {} }
  records
}

// If what has been read and the rest of the file make up the first digest, then what has been
// read is the start of the first version, whatever has happened to the file in between.
pub fn CensusFile.confirm(edit self) {
  var rest = copy @cursor
  while not rest.has_ended {
    rest.at = rest.buffer.size
    rest.read_piece(@file)
  }

  if rest.hash.digest() != @contents.digest { fail Changed {} }
  @confirmed = @cursor
}
