import ./own_fakes { awkward_lines, plainly_sorted }

const size = max_size

fn records_of(lines: [Text], first_place: Int = 0) -> List<u8> {
  var records = List<u8>()
  for at, line in lines { add(u64(first_place + at), line, size, edit records) }
  records
}

fn lines_in(records: [u8]) -> List<Text> {
  records.chunks(size).map(record => line_in(record).utf8_lossy())
}

test "a record reads back as it was written, with or without padding" (place: u64, seed: u64) {
  line = awkward_lines(1, seed)[0]
  var record = List<u8>()
  add(place, line, size_for(line.size + each(0, 1)), edit record)
  expect place_in(record) == place and line_in(record) == line.bytes
}

test "a run is what a plain sort gives" (count: u8, seed: u64, order: Column) {
  lines = awkward_lines(count, seed)
  run = sorted(records_of(lines), size, order)
  expect lines_in(run) == plainly_sorted(lines, order) and is_run(run, size, order)
}

test "records that are swapped, repeated or unsound aren't a run" {
  run = sorted(records_of(awkward_lines(9, 1)), size, :age)
  at = each(0..8) * size
  (before, one, next, after) =
    (run[..at], run[at..][..size], run[at + size..][..size], run[at + 2 * size..])
  expect not is_run(concat([before, next, one, after]), size, :age)
  expect not is_run(concat([before, one, one, after]), size, :age)
  expect not is_run([each(u8(0), 0xff); size], size, :age)
}

test "a merge is the start of what a plain sort gives" (
  counts: [u8; 3],
  room: u8,
  seed: u64,
  order: Column,
) {
  sizes = counts.map(count => Int(count) % 20)
  if sizes.sum() == 0 { return }
  lines = awkward_lines(sizes.sum(), seed)
  runs = [0, 1, 2].map(rank => {
    first = sizes[..rank].sum()
    sorted(records_of(lines[first..][..sizes[rank]], first), size, order)
  })

  var output = List<u8>()
  taken = merge([runs[0], runs[1], runs[2]], size, order, Int(room) + 1, edit output)
  expect lines_in(output) == plainly_sorted(lines, order)[..taken.sum()]
  expect output
    == sorted([0, 1, 2].flat_map(rank => copy runs[rank][..taken[rank] * size]), size, order)

  emptied = [0, 1, 2].count(rank => 0 < taken[rank] == sizes[rank])
  expect emptied == 1 or (emptied == 0 and taken.sum() == Int(room) + 1)
}
