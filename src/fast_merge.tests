import splitmix
import ./fakes
import ./goblin
import ./record { Record }

// Returns memory that has the inputs and is otherwise full of `filler`, and where they are in it.
fn laid_out(inputs: [List<Record>], width: Width, filler: u8) -> (Memory, [Span; 3]) {
  var memory = [filler; memory_size], spans = [Span { start: 0, count: 0 }; 3], at = 0
  for rank, input in inputs {
    spans[rank] = Span { start: at + margin, count: input.size }
    memory[at + margin..][..input.size * width].copy_from(record.store_all(input, width))
    at += input.size * width + 2 * margin
  }

  (memory, spans)
}

fn expect_plain_answer(inputs: [List<Record>], width: Width, room: Size, filler: u8) {
  var (memory, spans) = laid_out(inputs, width, filler)
  var merged = List<Record>(), output = List.filled(width, filler)
  taken = merge.merge_buffers(inputs[0], inputs[1], inputs[2], room, edit merged)
  expect merge_spans(edit memory, width, spans, room, edit output) == taken
  expect output == List.filled(width, filler) + record.store_all(merged, width)
  for rank, span in spans {
    expect record.load_all(span.records(memory, width), width) == inputs[rank]
  }
}

// The records have few names and numbers, so they often tie. Those that tie are the same goblin.
fn crowded(choices: [u8], width: Width) -> List<Record> {
  records = choices.first_items(block.max_capacity).map(choice => Record {
    name: u16([0, 1, 256, 26_000][choice % 4]),
    number: (u64(choice / 4 % 8) + 1) << (if choice < 128 { 0 } else { 8 * (width - 6) - 4 }),
    details: u32.wrap(splitmix.mix(choice % 32)),
  })

  records.sorted_by(one => (one.name, one.number))
}

test "it agrees with the plain merge" (choices: [List<u8>; 3], width: Width, room: u8, filler: u8) {
  if choices.all(input => input.is_empty()) { return }
  for tried in [9, 10, width] {
    expect_plain_answer(choices.map(input => crowded(input, tried)), tried, Int(room) + 1, filler)
  }
}

test "it agrees for every way to deal six records" {
  (width, room) = (each(9, 10), each(1..=6))
  for dealing in 0..3.pow(6) {
    var inputs = List.filled(3, List<Record>())
    for i in 0..6 {
      inputs[dealing / 3.pow(i) % 3].push(Record {
        name: 0,
        number: u64(i + 1),
        details: u32(~u16(i)) << 16,
      })
    }

    expect_plain_answer(inputs, width, room, 0x55)
  }
}

test "it agrees on the largest blocks" (seed: u64, room: block.Capacity) {
  inputs = List.filled_by(3, rank => {
    records = List.filled_by(1024, i => fakes.packed(goblin.made_up(seed, u64(1 + rank + 3 * i))))
    records.sorted_by(one => (one.name, one.number))
  })

  for width in [9, 10, 14] { expect_plain_answer(inputs, width, room, 0) }
}

// A forged tape can have a goblin that's on another too, with other details.
test "goblins that tie are each merged once" (choices: [List<u8>; 3], room: u8) {
  if choices.all(input => input.is_empty()) { return }
  width = each(9, 10)
  inputs = List.filled_by(3, rank => {
    crowded(choices[rank], width).map(one => Record { ..one, details: u32(2 - rank) * 0x7f_ffff })
  })

  var (memory, spans) = laid_out(inputs, width, 0), output = List<u8>()
  taken = merge_spans(edit memory, width, spans, Int(room) + 1, edit output)
  expect 0 < taken.sum() <= Int(room) + 1
  fields = [0, 1, 2].flat_map(rank => inputs[rank][..taken[rank]].map(fields_of))
  expect record.load_all(output, width).map(fields_of).sorted() == fields.sorted()
}

fn fields_of(one: Record) -> (u16, u64, u32) { (one.name, one.number, one.details) }
