import system { FakeDisk }

with Fs, Disk, FileInfo, FileControl = FakeDisk.new()

// Positions are scaled up, so that a few steps cross several pieces.
type Step = append(u8) | rewrite(back: u8, size: u8) | read(at: u8, size: u8) | sync | reopen

const scale = usual_piece_size / 128

test "a tape reads back as it was written, across pieces" (steps: [Step; 12], skew: Bool) {
  var tape = TapeFile.new(io.open_to_write("tape")), model = List<u8>()
  unit = scale + Int(skew)
  for turn, step in steps {
    if step is :rewrite(back, _) { model.truncate(max(model.size - Int(back) * unit, 0)) }
    match step {
      :append(size) | :rewrite(_, size) => {
        bytes = "{turn} moths".repeat(Int(size) * unit / 7 + 1).first_bytes(Int(size) * unit)
        tape.write(model.size, bytes)
        model.extend(bytes)
      }
      :read(at, size) => {
        start = min(Int(at) * unit, model.size)
        expected = model[start..].first_items(Int(size) * unit)
        var bytes = List.filled(expected.size, u8(0))
        expect tape.read(start, edit bytes) and bytes == expected
      }
      :sync | :reopen => {
        tape.sync()
        expect io.read("tape").starts_with(model)
        if step is :reopen { tape = TapeFile.new(io.open_to_write("tape")) }
      }
    }
  }
}

test "a read that goes past the end says so" {
  size = usual_piece_size + each(-1, 0, 1)
  io.save("tape", List.filled(size, u8(1)))
  var tape = TapeFile.new(io.open("tape")), bytes = [u8(0); 10]
  expect tape.read(size - 10, edit bytes) and not tape.read(size - 9, edit bytes)
  expect not tape.read(3 * usual_piece_size, edit bytes)
}

test "the first write cuts off what an earlier program left after it" {
  io.save("tape", "kept, lost")
  var tape = TapeFile.new(io.open_to_write("tape"))
  tape.write(4, "!")
  tape.sync()
  expect io.read_text("tape") == "kept!"
}
