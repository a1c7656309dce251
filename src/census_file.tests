import sha256
import system { FakeDisk }
import ./goblin
import ./own_fakes { awkward_lines, file_of }
import ./source { Given, Source }

with Fs, Disk, FileInfo, FileControl = FakeDisk.new()

const byte_order_mark = "\u{feff}"
const heading = goblin.heading.trim_end()
const snag = "Snag\t10\tBogwater\tlurker\t30\t12\t5"
const longest = "Gr{"u".repeat(174)}b\t3\tRatchet\ttinker\t1\t7\t1"

fn opened(bytes: [u8], piece_size: Size = usual_piece_size) -> CensusFile {
  Disk.write_file("census", bytes)
  open("census", piece_size)
}

fn fingerprint_of(lines: [Str]) -> Fingerprint {
  var sum = Fingerprint {}
  for place, line in reverse lines { sum.add(u64(place), line) }
  sum
}

test "the endings, a byte order mark and empty lines are no part of the goblins" {
  (mark, ending, gap) = (each("", byte_order_mark), each("\n", "\r\n"), each("", "\n\r\n"))
  lines = [snag, longest, byte_order_mark + snag, snag, longest].first_items(each(0, 1, 5))
  text = mark + heading + lines.map(line => ending + gap + line).join("") + each("", ending + gap)
  census = opened(text, piece_size: each(1, 7, 4096))
  expect census.goblins == lines.size
  expect census.contents == Contents {
    longest_line: lines.map(line => line.size).max() else 0,
    digest: sha256.sha256(text),
    fingerprint: fingerprint_of(lines.map(line => line[..])),
  }
}

test "the first line has to be just the heading" {
  first = each("", "\n" + heading, snag, heading + "\t", heading + "\r", heading.upper_ascii())
  expect opened(each("", byte_order_mark) + first) fails :heading
  expect opened(byte_order_mark.repeat(2) + heading) fails :heading
}

test "the first bad line is named, counting the empty ones" {
  start = "{heading}\n{snag}\r\n\r\n\n"
  expect longest.size == 200
  expect opened(start + "Muck\t4\nMuck\n") fails :line(5, :field_count(2))
  expect opened(start + " \n") fails :line(5, :field_count(1))
  expect opened(start + snag + each("\r", "\r\r\n")) fails :line(5, :not_digits(:shinies))
  expect opened(
    start + longest + each("1", "1\n", "1\r\n", "\r", "\r\r\n", "1".repeat(99_999))
  ) fails :line(5, :too_long)
}

test "only a regular file is read" {
  io.make_folders("folder")
  expect open("folder") fails io.Error { reason: :is_folder, .. }
  expect open("/dev/null") fails io.Error { reason: :not_file, .. }
  expect open("missing") fails io.Error { reason: :missing, .. }
}

fn given(first: Size, count: Size) -> List<(u64, Text)> {
  Source.records(first, count, own_record.max_size).chunks(own_record.max_size).map(record => {
    (own_record.place_in(record), own_record.line_in(record).utf8_lossy())
  })
}

test "goblins are given from any place, again and again" (requests: List<(u8, u8, Bool)>) {
  lines = awkward_lines(40, 1)
  with Source = Given { file: opened(file_of(lines), piece_size: 64) } {
    for (place, size, is_confirmed) in requests {
      (first, count) = (Int(place) % 32, Int(size) % 10)
      expect given(first, count) == List.filled_by(count, k => (u64(first + k), lines[first + k]))
      if is_confirmed { Source.confirm() }
    }
  }
}

// Changes the file in place, as seen through a handle that's already open.
fn rewrite(bytes: [u8]) {
  file = io.open_to_write("census")
  file.resize(bytes.size)
  file.write_at(0, bytes)
}

test "a goblin from another version isn't confirmed, even once the file has been put back" {
  lines = List.filled(40, copy snag)
  with Source = Given { file: opened(file_of(lines), piece_size: 64) } {
    _ = given(0, 10)
    Source.confirm()
    rewrite(file_of(lines).replace("Snag", "Snug"))
    expect given(10, 20).any(((_, line)) => line.starts_with("Snug"))
    rewrite(file_of(lines))
    expect Source.confirm() fails Changed {}

    expect given(10, 30).all(((_, line)) => line == snag)
    Source.confirm()
  }
}

test "a file that has shrunk, grown or gone bad since it was checked has changed" {
  lines = List.filled(40, copy snag)
  with Source = Given { file: opened(file_of(lines), piece_size: 64) } {
    rewrite(file_of(lines[..30] + each(List<Text>(), lines, ["Muck"], [longest] + lines[..9])))
    expect Source.records(0, 40, own_record.size_for(snag.size)) fails Changed {}
  }
}
