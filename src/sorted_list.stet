// The sorted list, which `list` prints and `--output` saves. It's the heading, and then a line for
// each goblin on the final tape.
import file_changes { Writer }
import io
import ./goblin
import ./ledger { Ledger }
import ./listing
import ./roll_call
import ./tape

// Calls the roll as it goes, and stops at any fault.
fn spell_out<E>(finished: Ledger, add: nonblocking fn([u8]) fails E, after_adding: fn() fails E) {
  add(goblin.heading)
  after_adding()
  roll_call.call_aloud(finished, add, after_adding)
}

pub fn print(finished: Ledger) {
  claim if succeeds { roll_call.has_passed(finished) }

  // `add` can't be called beside other cores, but it fails if any output has been lost.
  io.with_stdout(add => spell_out(finished, bytes => Stdout.write(bytes), () => add([])))
}

pub fn write(finished: Ledger, edit file: Writer) {
  claim if succeeds { roll_call.has_passed(finished) }

  spell_out(finished, bytes => file.add(bytes), () => {})
}

type Differs {}

// Whether the file has just the list of a census of the user's own. This takes the final tape at
// its word, since calling the roll takes far longer.
pub fn is_in(path: Path, finished: Ledger) -> Bool {
  var file = io.reader(path)
  spell_out_unchecked(finished, bytes => pass(edit file, bytes)) catch Differs(_) { return false }
  file.fill(1) == 0
}

fn spell_out_unchecked<E>(finished: Ledger, add: fn([u8]) fails E) {
  add(goblin.heading)
  drive = finished.final_drive()
  var lines = List<u8>()
  for index in 0..finished.reels[drive].end {
    lines.clear()
    for found in tape.read_goblins(finished, drive, index) {
      :own(_, line) = found else panic("the census is the user's own")
      listing.add_own_line(line, edit lines)
    }

    add(lines)
  }
}

// Passes these bytes, or fails if they aren't next.
fn pass(edit file: io.Reader, expected: [u8]) {
  _ = file.fill(expected.size)
  if not file.buffered().starts_with(expected) { fail Differs {} }
  file.skip(expected.size)
}
