// Splits the user's census into its heading and its goblins' lines, and names the first bad line.
import io
import ./census_changes { Reading }
import ./goblin
import ./own_goblin { Flaw, max_line_size }

const byte_order_mark = "\u{feff}"

// A line that hasn't ended within this many bytes is too long.
const line_reach = max_line_size + "\r\n".size

pub type BadFile = heading | line(number: Size, Flaw)

pub BadFile is Shown {
  fn text(self) -> LogLine {
    match self {
      :heading => "line 1 of the census: it isn't the heading that `census` prints"
      :line(number, flaw) => "line {number} of the census: {flaw}"
    }
  }
}

// A place in the file. `buffer` ends with the last piece that was read. `lines` and `goblins` count
// those that come before `buffer[at..]`.
pub type Cursor {
  pub readonly reading: Reading,
  buffer: List<u8> = [],
  at: Size = 0,
  lines: Size = 0,
  pub readonly goblins: Size = 0,
}

pub fn Cursor.new(file: io.File, piece_size: Size) -> Cursor {
  Cursor { reading: Reading.new(file, piece_size) }
}

// Passes the next line, and returns where it is in the buffer, without its ending. One that's too
// long may be cut short, but is still too long.
fn Cursor.pass_line(edit self, file: io.File) -> (Size, Size)? {
  while @buffer.size - @at < line_reach and not @reading.has_ended {
    @buffer.remove_range(0, @at)
    @at = 0
    @reading.read_piece(file, edit @buffer)
  }

  start = @at
  ahead = @buffer[start..].first_items(line_reach)
  if ahead.is_empty() { return none }
  (line, after) = ahead.cut('\n')
  @at += line.size + Int(after is not none)
  @lines += 1
  (start, start + line.size - Int(after is not none and line.ends_with("\r")))
}

pub fn Cursor.pass_heading(edit self, file: io.File) {
  (start, end) = @pass_line(file) else fail BadFile.heading
  first = @buffer[start..end]
  if (first.strip_prefix(byte_order_mark) else first) != goblin.heading.trim_end().bytes {
    fail BadFile.heading
  }
}

// Gives `use` each goblin's place and line, up to the end of the file or the place `until`.
pub fn Cursor.read_goblins<E>(edit self, file: io.File, until: Size, use: fn(u64, [u8]) fails E) {
  while @goblins < until {
    (start, end) = @pass_line(file) else return
    line = @buffer[start..end]
    if line.is_empty() { continue }
    if own_goblin.find_flaw(line) is some(flaw) { fail BadFile.line(@lines, flaw) }
    use(u64(@goblins), line)
    @goblins += 1
  }
}
