// These tests run the real main on a simulated machine, with a census of the user's own.
import file_details
import io
import sim
import server/scenarios {
  CommandResult, check_all_or_nothing, check_concurrent, main_host, read_file, read_file_bytes,
  run_command, write_file,
}
import ./checkpoint
import ./goblin { heading }
import ./own_fakes { file_of, plainly_sorted }
import ./scenes { refused, snapshot, with_tool }

// The heading and these lines, with a tab for each bar.
fn census(lines: Str) -> Text { "{heading}{lines.replace("|", "\t")}\n" }

const sort = "sort room --no-animation"

const goblins = census("""
  Snag|10|Bogwater|lurker|30|12|5
  Snag|007|Zedhollow|beetle racer|41|9|0
  Élbow|4|Toadspit|soup taster|200|64|999999999999999999
  Grimble the Younger|1|Dripstone|sock thief|19|31|12
  agg|0|Gnawbone|rat catcher|0|0|0
  Snag|9|Ratchet|lurker|22|20|80
  Zog|5|Mouldwarp|tunneller|7|3|1
  Snag|7|Marshgas|lurker|8|2|3
  Grimble the Younger's Aunt|1|Dripstone|census clerk|77|4|300
  Gru{"b".repeat(167)}|3|Ratchet|tunneller|12|7|1000
  Zog|5|Mouldwarp|tunneller|7|3|1
  Grimble the Younge|2|Dripstone|lurker|18|30|11
  Snag|7|Ashpit|lurker|9|2|3
  Grimble|99|Dripstone|trap tinker|60|15|4000
  """)

const sorted_goblins = census("""
  Grimble|99|Dripstone|trap tinker|60|15|4000
  Grimble the Younge|2|Dripstone|lurker|18|30|11
  Grimble the Younger|1|Dripstone|sock thief|19|31|12
  Grimble the Younger's Aunt|1|Dripstone|census clerk|77|4|300
  Gru{"b".repeat(167)}|3|Ratchet|tunneller|12|7|1000
  Snag|007|Zedhollow|beetle racer|41|9|0
  Snag|7|Marshgas|lurker|8|2|3
  Snag|7|Ashpit|lurker|9|2|3
  Snag|9|Ratchet|lurker|22|20|80
  Snag|10|Bogwater|lurker|30|12|5
  Zog|5|Mouldwarp|tunneller|7|3|1
  Zog|5|Mouldwarp|tunneller|7|3|1
  agg|0|Gnawbone|rat catcher|0|0|0
  Élbow|4|Toadspit|soup taster|200|64|999999999999999999
  """)

test "a file is sorted by name, then by number, and then as it was" with scenarios {
  with_tool(() => {
    write_file("goblins.tsv", goblins)
    expect run_command("{sort} --census goblins.tsv --memory 4").stdout.lines() == [
      "Power on: 14 goblins to sort, with room in memory for 4.",
      "Dealing sorted runs onto A, B and C.",
      "Phase 1 of 2: merging A, B and C onto D (2 + 2 + 1 runs, 1 dummy).",
      "Phase 2 of 2: merging D, A and B onto C (1 + 1 + 1 runs).",
      "The sorted census is on C.",
      "Roll call: 14 goblins, in order, and each exactly once.",
    ]

    write_file("edited.tsv", goblins.replace("lurker\t30", "lurker\t31"))
    expect run_command("{sort} --census edited.tsv")
      == refused("this room has another sort: a file's, with --by name --memory 4")
    expect run_command("list room") == CommandResult { stdout: sorted_goblins }
    expect read_file("goblins.tsv") == goblins
  })
}

test "a spreadsheet's export is sorted by another column" with scenarios {
  with_tool(() => {
    export = census("""
      Wort|1|Bogwater|lurker|100|1|1
      Nib|12|Ratchet|lurker|9|2|2

      Nib|3|Toadspit|tunneller|09|3|3
      Muck|4|Ratchet|sock thief|10|4|4
      Ash|50|Gnawbone|lurker|9|5|5
      Nib|3|Bogwater|lurker|9|6|6
      """)

    write_file("export.tsv", "\u{feff}" + export.trim_end().replace("\n", "\r\n"))
    expect run_command("{sort} --census export.tsv --by age --memory 4").stdout.lines() == [
      "Power on: 6 goblins to sort, with room in memory for 4.",
      "Dealing sorted runs onto A, B and C.",
      "Phase 1 of 1: merging A, B and C onto D (1 + 1 + 1 runs, 1 dummy).",
      "The sorted census is on D.",
      "Roll call: 6 goblins, in order, and each exactly once.",
    ]

    expect run_command("list room").stdout == census("""
      Ash|50|Gnawbone|lurker|9|5|5
      Nib|3|Toadspit|tunneller|09|3|3
      Nib|3|Bogwater|lurker|9|6|6
      Nib|12|Ratchet|lurker|9|2|2
      Muck|4|Ratchet|sock thief|10|4|4
      Wort|1|Bogwater|lurker|100|1|1
      """)
  })
}

test "the heading alone is a census of no goblins" with scenarios {
  with_tool(() => {
    write_file("nobody.tsv", heading)
    expect run_command("{sort} --census nobody.tsv").stdout.lines() == [
      "Power on: 0 goblins to sort, with room in memory for 2,000.",
      "Dealing sorted runs onto A, B and C.",
      "The sorted census is on A.",
      "Roll call: 0 goblins, in order, and each exactly once.",
    ]

    expect run_command("list room") == CommandResult { stdout: heading }
  })
}

test "a bad or missing file is refused, and no room is made" with scenarios {
  with_tool(() => {
    write_file("bad.tsv", census("""
      Snag|10|Bogwater|lurker|30|12|5

      Nib|3|Toadspit|tunneller|nine|3|3
      Muck|4
      """))

    expect run_command("{sort} --census bad.tsv")
      == refused("line 4 of the census: the age field isn't 1 to 18 digits")
    expect run_command("{sort} --census gone.tsv")
      == refused("\"gone.tsv\": no such file or folder")
    main_host().edit_disk(disk => expect not disk.is_folder("room"))
  })
}

test "a folder is called a folder, and no room is made" with scenarios {
  with_tool(() => {
    write_file("goblins/north.tsv", goblins)
    expect run_command("{sort} --census goblins") == refused("\"goblins\": it's a folder")
    main_host().edit_disk(disk => expect not disk.is_folder("room"))
  })
}

test "options that don't go together are refused" with scenarios {
  with_tool(() => {
    write_file("nobody.tsv", heading)
    given = "--census nobody.tsv"
    options = each("{given} --seed 2", "{given} -n 0", "{given} --by height", "--by age")
    result = run_command("{sort} {options}")
    expect result.exit_code == 2 and result.stdout == ""
  })
}

test "what `census` prints sorts just as the made-up goblins do, power cuts and all"
    with scenarios {
  options = "--no-animation --memory 8 --power-cuts {each(0, 60)}"
  with_tool(() => {
    write_file("printed.tsv", run_command("census -n 60").stdout)
    expect run_command("sort own --census printed.tsv {options}")
      == run_command("sort made-up -n 60 {options}")
    expect run_command("list own") == run_command("list made-up")
  })
}

const room_files = ["tape-a", "tape-b", "tape-c", "tape-d", "checkpoint-1", "checkpoint-2"]

test "a room keeps its census and its order, wherever it's stopped" with scenarios {
  changes = each(0..=50) * 4
  with_tool(() => {
    write_file("goblins.tsv", goblins)
    write_file("same.tsv", goblins)
    write_file("other.tsv", goblins + "\n")
    _ = run_command("sort steady --no-animation --census goblins.tsv --by age")
    main_host().edit_disk(disk => disk.failing_changes = [changes])
    stopped = run_command("{sort} --census goblins.tsv --by age --memory 8")
    main_host().edit_disk(disk => disk.failing_changes = [])
    if changes == 200 { expect stopped.exit_code == 0 }  // So no stage was left out.

    before = snapshot()
    cards = [1, 2].map(card => read_file_bytes("room/checkpoint-{card}") else [])
    saved = checkpoint.latest(cards[0], cards[1]) else return
    for other in [
      "--census other.tsv",
      "--census same.tsv --by name",
      "--census same.tsv --memory 4",
      "-n 14",
      "--seed 1",
    ] {
      expect run_command("{sort} {other}")
        == refused("this room has another sort: a file's, with --by age --memory 8")
    }

    expect snapshot() == before
    if saved.ledger.stage is :counting and saved.ledger.reels[3].end < 7 {
      expect run_command(sort)
        == refused("the census isn't all on tape yet, so resuming needs --census again")
      expect snapshot() == before
      expect run_command("{sort} --census same.tsv").exit_code == 0
    }

    expect run_command(sort).exit_code == 0
    expect run_command("list room") == run_command("list steady")
  })
}

test "a made-up room doesn't take a file, even of the same goblins" with scenarios {
  with_tool(() => {
    write_file("printed.tsv", run_command("census -n 9").stdout)
    _ = run_command("{sort} -n 9 --memory 4")
    expect run_command("{sort} --census printed.tsv")
      == refused("this room has another sort: --goblins 9 --memory 4 --seed 1")
  })
}

test "a file that's one of the room's own isn't sorted over" with scenarios {
  own = each(room_files)
  with_tool(() => {
    for name in room_files {
      write_file("room/{name}", if name == own { goblins } else { "" })
    }

    expect run_command("{sort} --census room/{own}")
      == refused("the census is this room's {own}, which a sort would overwrite")
    expect read_file("room/{own}") == goblins
  })
}

// The file is longer than the piece that's read at a time.
fn long_lines(trade: Str) -> List<Text> {
  List.filled_by(700, at => "{"Grub".repeat(40)}\t{at * 37 % 101}\tRatchet\t{trade}\t1\t2\t3")
}

test "a file that changes is sorted as it first was, or the sort says so" with scenarios {
  set_time_limit(120s)
  (first, second) = (long_lines("lurker"), long_lines(each("tinker", "cook")))
  operation = each(3..=90)
  with_tool(() => {
    command = "{sort} --census goblins.tsv --memory 1000"
    write_file("goblins.tsv", file_of(first))
    (result, _) = sim.pause_at_file_operation(
      operation,
      1m,
      () => run_command(command),
      _ => write_file("goblins.tsv", file_of(second)),
    )

    // It's early enough to matter at first, and too late in the end.
    if operation is 3 | 90 { expect (result.exit_code == 0) == (operation == 90) }
    if result.exit_code != 0 {
      expect result.exit_code == 1
      expect result.stderr == "tape-room: the census changed while it was being read\n"
      write_file("goblins.tsv", file_of(first))
      expect run_command(command).exit_code == 0
    }

    expect run_command("list room").stdout == file_of(plainly_sorted(first, :name))
  })
}

// Writes over goblins.tsv in place, and puts its time back.
fn rewrite_unseen(text: Str) {
  main_host().run_function(() => {
    overwrite_keeping_time(text) catch e { panic("{e}") }
  })
}

fn overwrite_keeping_time(text: Str) {
  file = io.open_to_write("goblins.tsv", durable: false)
  before = file.stat()
  file.write_at(0, text)
  file_details.set_metadata(file, modified: before.modified)
  expect file.stat() == before
}

// Sorts the first version, and writes the second over it just before this file operation.
fn sort_as_rewritten(first: [Text], second: [Text], operation: Int) -> CommandResult {
  write_file("goblins.tsv", file_of(first))
  sim.pause_at_file_operation(
    operation,
    1m,
    () => run_command("{sort} --census goblins.tsv --memory 1000"),
    _ => rewrite_unseen(file_of(second)),
  ).0
}

const changed = refused("the census changed while it was being read")

test "a file whose first and last goblins change as it's first read isn't sorted as a mix"
    with scenarios {
  first = long_lines("lurker")
  var second = copy first
  for at in [0, first.size - 1] { second[at] = "X" + first[at][1..] }
  with_tool(() => {
    // That's after the first piece has been read, and before the second.
    expect sort_as_rewritten(first, second, operation: 7) == changed
  })
}

// Ways to change a census that keep its size.
type Rewrite = ends | every_line | order | line_breaks

fn rewritten(first: [Text], rewrite: Rewrite) -> List<Text> {
  (head, middle, tail) = (first[0], first[1..first.size - 1], first[first.size - 1])
  match rewrite {
    :ends => ["X{head[1..]}"] + middle + ["X{tail[1..]}"]
    :every_line => first.map(line => line.replace("lurker", "tinker"))
    :order => first.reversed()
    :line_breaks => [copy head[150..]] + middle + [tail, head.last_bytes(149)]
  }
}

test "a change that keeps the file's size and time gives one version whole, or the sort says so"
    with scenarios {
  set_time_limit(120s)
  first = long_lines("lurker")
  second = rewritten(first, each(Rewrite.all))
  operation = each(1..=100)
  lists = [first, second].map(lines => file_of(plainly_sorted(lines, :name)))
  with_tool(() => {
    result = sort_as_rewritten(first, second, operation)
    if operation == 100 { expect run_command("list room").stdout == lists[0] }  // It's too late.
    if result.exit_code == 0 {
      expect lists.has(run_command("list room").stdout)
      return
    }

    // The room hasn't been given a job that no file could finish.
    expect result.exit_code == 1 and result.stderr == changed.stderr
    write_file("goblins.tsv", file_of(first))
    expect run_command("{sort} --census goblins.tsv").exit_code == 0
    expect run_command("list room").stdout == lists[0]
  })
}

const small_sort = "{sort} --census small.tsv --by teeth --memory 4"
const small_file = goblins.lines()[..7].join("\n")

test "a kill, a power loss or a failing disk loses nothing of a file's sort" with scenarios {
  set_time_limit(120s)
  with_tool(() => {
    write_file("small.tsv", small_file)
    check_all_or_nothing(small_sort, reads: ["list room"])
  })
}

test "two files aren't sorted in one room at once" with scenarios {
  with_tool(() => {
    write_file("small.tsv", small_file)
    write_file("goblins.tsv", goblins)
    check_concurrent(small_sort, "{sort} --census goblins.tsv", reads: ["list room"], busy: [
      "someone else is in this room",
    ])
  })
}
