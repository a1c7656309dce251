// The file that has the user's own census. It's read twice to be checked, and again as the machine
// writes it on tape. census_changes.stet says which check catches which change to it.
import io
import ./census_changes { Changed }
import ./census_lines { BadFile, Cursor }
import ./fingerprint { Fingerprint }
import ./in_use
import ./own_goblin { max_line_size }
import ./own_record { OwnRecordSize }

const usual_piece_size = 64 * 1024

pub type LineSize = Int where 0 <= it <= max_line_size

// What a room remembers of a file. `digest` is the SHA-256 of its bytes.
pub data Contents { longest_line: LineSize, digest: [u8; 32], fingerprint: Fingerprint }

// A file that has been read through, and found to be a census. `cursor` is where the machine's
// reading has got to. After a power cut, it goes back to where it was last confirmed, or else to
// the start.
pub type CensusFile {
  file: io.File,
  pub readonly stat: io.Stat,
  pub readonly goblins: Size,
  pub readonly contents: Contents,
  start: Cursor,
  confirmed: Cursor,
  cursor: Cursor,
}

pub fn open(path: Path, piece_size: Size = usual_piece_size) -> CensusFile {
  file = io.open(path)
  stat = file.stat()
  if stat.kind is :folder { fail file.error(:is_folder) }
  if stat.kind is not :file { fail file.error(:not_file) }
  in_use.keep_from_saves(file, path)

  // A line that was torn by a change isn't the one to blame.
  var cursor = Cursor.new(file, piece_size)
  (start, contents) = survey(file, edit cursor) catch BadFile(bad) {
    cursor.reading.refuse_mix(file, stat)
    fail bad
  }

  cursor.reading.refuse_mix(file, stat)
  goblins = cursor.goblins
  CensusFile { file, stat, goblins, contents, start, confirmed: start, cursor: start }
}

// Reads the whole file, and also returns where its goblins start.
fn survey(file: io.File, edit cursor: Cursor) -> (Cursor, Contents) {
  cursor.pass_heading(file)
  start = copy cursor
  var longest_line: LineSize = 0, fingerprint = Fingerprint {}
  cursor.read_goblins(file, Size.largest(), (place, line) => {
    longest_line = max(longest_line, line.size)
    fingerprint.add(place, line)
  })

  (start, Contents { longest_line, digest: cursor.reading.digest(), fingerprint })
}

// Returns the records of `count` goblins, from place `first` on.
pub fn CensusFile.records(edit self, first: Size, count: Size, size: OwnRecordSize) -> List<u8> {
  if @cursor.goblins > first {
    @cursor = if @confirmed.goblins <= first { @confirmed } else { @start }
  }

  var records = List<u8>()
  @cursor.read_goblins(@file, first + count, (place, line) => {
    if own_record.size_for(line.size) > size { fail Changed {} }
    if place >= u64(first) { own_record.add(place, line, size, edit records) }
  }) catch BadFile(_) {
    fail Changed {}
  }

  if @cursor.goblins < first + count { fail Changed {} }
  records
}

// Fails unless the goblins that were last given for each place are those that the file first had.
pub fn CensusFile.confirm(edit self) {
  @cursor.reading.refuse_other_version(@file, @contents.digest)
  @confirmed = @cursor
}
