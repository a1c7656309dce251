// These tests run the real main on a simulated machine, with `--output`.
import file_details
import io
import sim
import system
import server/scenarios {
  CommandResult, check_all_or_nothing, check_concurrent, main_host, read_file, run_command,
  start_command, write_file,
}
import ./checkpoint
import ./goblin { heading }
import ./main
import ./own_fakes { file_of, plainly_sorted }
import ./scenes { press, printed, refused, screen, snapshot, with_tool }

const sort = "sort room --no-animation"
const small_sort = "{sort} -n 9 --memory 4"
const old_list = "Last year's list, which was longer than this year's.\n".repeat(8)

const goblins: List<Text> = [
  "Wort\t1\tBogwater\tlurker\t100\t1\t1",
  "Nib\t3\tToadspit\ttunneller\t40\t3\t3",
  "Ash\t50\tGnawbone\tlurker\t12\t5\t5",
  "Nib\t3\tBogwater\tlurker\t09\t6\t6",
  "Élbow\t4\tRatchet\tsock thief\t10\t4\t4",
  "Nib\t3\tRatchet\tlurker\t11\t2\t2",
]

test "the user's own goblins replace a longer file, which can be sorted again" with scenarios {
  with_tool(() => {
    write_file("goblins.tsv", file_of(goblins).replace("\n", "\r\n"))
    write_file("sorted.tsv", old_list)
    expect run_command("{sort} --census goblins.tsv --by age --memory 4 --output sorted.tsv")
      == printed("""
        Power on: 6 goblins to sort, with room in memory for 4.
        Dealing sorted runs onto A, B and C.
        Phase 1 of 1: merging A, B and C onto D (1 + 1 + 1 runs, 1 dummy).
        The sorted census is on D.
        Roll call: 6 goblins, in order, and each exactly once.
        Saved 6 goblins.
        """)
    expect read_file("sorted.tsv") == file_of(plainly_sorted(goblins, :age))

    expect run_command("sort again --no-animation --census sorted.tsv") == printed("""
      Power on: 6 goblins to sort, with room in memory for 2,000.
      Dealing sorted runs onto A, B and C.
      The sorted census is on A.
      Roll call: 6 goblins, in order, and each exactly once.
      """)
    expect run_command("list again").stdout == file_of([2, 3, 5, 1, 0, 4].map(at => goblins[at]))
  })
}

test "made-up goblins are saved in a new room, and again without sorting" with scenarios {
  with_tool(() => {
    expect run_command("{sort} --goblins 1200 --output room/sorted.tsv") == printed("""
      Power on: 1,200 goblins to sort, with room in memory for 2,000.
      Dealing sorted runs onto A, B and C.
      The sorted census is on A.
      Roll call: 1,200 goblins, in order, and each exactly once.
      Saved 1,200 goblins.
      """)
    expect run_command("{sort} --output copy.tsv") == printed("""
      Power on: resuming from checkpoint 7.
      Roll call: 1,200 goblins, in order, and each exactly once.
      Saved 1,200 goblins.
      """)
    listed = run_command("list room").stdout
    expect read_file("room/sorted.tsv") == listed and read_file("copy.tsv") == listed

    expect run_command("sort again --no-animation --census copy.tsv --memory 400") == printed("""
      Power on: 1,200 goblins to sort, with room in memory for 400.
      Dealing sorted runs onto A, B and C.
      Phase 1 of 1: merging A, B and C onto D (1 + 1 + 1 runs).
      The sorted census is on D.
      Roll call: 1,200 goblins, in order, and each exactly once.
      """)
  })
}

test "a census of no goblins is saved as its heading" with scenarios {
  with_tool(() => {
    write_file("nobody.tsv", heading)
    expect run_command("{sort} --census nobody.tsv --output sorted.tsv") == printed("""
      Power on: 0 goblins to sort, with room in memory for 2,000.
      Dealing sorted runs onto A, B and C.
      The sorted census is on A.
      Roll call: 0 goblins, in order, and each exactly once.
      Saved 0 goblins.
      """)
    expect read_file("sorted.tsv") == heading
  })
}

test "the option adds one line and one file, and the room doesn't remember it" with scenarios {
  (count, line) = each((1, "Saved 1 goblin."), (60, "Saved 60 goblins."))
  options = "--no-animation -n {count} --memory 8 --power-cuts {each(0, 30)}"
  with_tool(() => {
    usual = run_command("sort plain {options}").stdout
    expect run_command("sort room {options} --output sorted.tsv") == printed(usual + line)
    expect read_file("sorted.tsv") == run_command("list plain").stdout
    expect snapshot().files.size == 6 + 6 + 1

    write_file("sorted.tsv", old_list)
    expect run_command(sort) == run_command("sort plain --no-animation")
    expect read_file("sorted.tsv") == old_list
  })
}

test "a file that can't be used is refused before a room is made or changed" with scenarios {
  has_room = each(false, true)
  command = "{each(sort, "sort room")} --census goblins.tsv"
  with_tool(() => {
    write_file("goblins.tsv", file_of(goblins))
    if has_room {
      _ = run_command("{sort} --census goblins.tsv")
      scenarios.remove_file("room/tape-b")
    }

    before = snapshot()
    for (path, message) in [
      ("nowhere/sorted.tsv", `"nowhere/sorted.tsv": no such file or folder`),
      ("room", `"room": the output has to be a regular file`),
      ("room/tape-b", `"room/tape-b": the output can't be one of the room's own files`),
      ("goblins.tsv", `"goblins.tsv": the output can't be the census that's being sorted`),
    ] {
      expect run_command("{command} --output {path}") == refused(message)
    }

    expect snapshot() == before
    main_host().edit_disk(disk => expect disk.is_folder("room") == has_room)
  })
}

test "the user's file isn't changed by a sort that resumes without naming it" with scenarios {
  sorted = file_of(plainly_sorted(goblins, :age))
  original = each(file_of(plainly_sorted(goblins, :name)), sorted.replace("\n", "\r\n"), sorted)
  with_tool(() => {
    write_file("goblins.tsv", original)
    _ = run_command("{sort} --census goblins.tsv --by age --output sorted.tsv")
    expect run_command("{sort} --output sorted.tsv").exit_code == 0
    expect read_file("sorted.tsv") == sorted

    before = snapshot().files
    result = run_command("{sort} --output goblins.tsv")
    expect snapshot().files == before
    if original == sorted {
      expect result.exit_code == 0
    } else {
      expect result == already_there("goblins.tsv")
    }
  })
}

test "a save that fails leaves the room finished, the file as it was, and no other" with scenarios {
  with_tool(() => {
    write_file("sorted.tsv", old_list)
    main_host().edit_disk(disk => disk.free_bytes = 35_000)
    failed = run_command("{sort} -n 1200 --output sorted.tsv")
    expect failed.exit_code == 1
      and failed.stderr == "tape-room: \"sorted.tsv\": the disk is full\n"
    expect failed.stdout.ends_with("each exactly once.\n")
    expect read_file("sorted.tsv") == old_list and snapshot().files.size == 6 + 1

    listed = run_command("list room").stdout
    main_host().edit_disk(disk => disk.free_bytes = 100_000)
    expect run_command("{sort} --output sorted.tsv").exit_code == 0
    expect read_file("sorted.tsv") == listed
  })
}

test "however a sort is stopped, the file is as it was or whole" with scenarios {
  set_time_limit(240s)
  source = each("-n 3", "--census goblins.tsv")
  with_tool(() => {
    write_file("goblins.tsv", file_of(goblins))
    write_file("sorted.tsv", old_list)
    _ = run_command("sort steady --no-animation {source}")
    whole = run_command("list steady").stdout

    var stopped = CommandResult {}
    simulate(() => stopped = run_command("{sort} {source} --output sorted.tsv"))
    expect read_file("sorted.tsv") == old_list or read_file("sorted.tsv") == whole
    if stopped.exit_code == 1 { expect not stopped.stdout.contains("Saved") }

    main_host().power_loss()
    expect read_file("sorted.tsv") == whole
      or (read_file("sorted.tsv") == old_list and not stopped.stdout.contains("Saved"))

    expect run_command("{sort} {source} --output other.tsv").exit_code == 0
    expect read_file("other.tsv") == whole
  })
}

test "the animation saves as soon as it has finished, and not before" with scenarios {
  source = each("-n 12", "--census goblins.tsv")
  with_tool(() => {
    write_file("goblins.tsv", run_command("census -n 12").stdout)
    visit = start_command("sort room {source} --memory 4 --output first.tsv", has_terminal: true)
    press(visit, "", "No. 1 latest")
    visit.type_text("q")
    expect visit.wait_for_exit(1s) == 0 and not visit.terminal_output().contains("Saved")

    return_visit = start_command("sort room {source} --output sorted.tsv", has_terminal: true)
    press(return_visit, "++++", "Saved 12 goblins.")
    expect screen(return_visit).contains("Roll call: 12 goblins")
    saved = read_file("sorted.tsv")
    return_visit.type_text("q")
    expect return_visit.wait_for_exit(1s) == 0
    expect return_visit.terminal_output().lines().last() == "Saved 12 goblins."
    expect saved == run_command("list room").stdout and read_file("first.tsv") is none
  })
}

test "it saves a finished room's census once, whatever the switch does next" with scenarios {
  with_tool(() => {
    _ = run_command(small_sort)
    visit = start_command("sort room --output sorted.tsv", has_terminal: true)
    press(visit, "", "The sorted census is on D. Saved 9 goblins.")
    write_file("sorted.tsv", "edited")
    press(visit, " ", "The power is off. Saved 9 goblins.")
    press(visit, " ", "Roll call: 9 goblins")
    visit.type_text("q")
    expect visit.wait_for_exit(1s) == 0 and read_file("sorted.tsv") == "edited"
  })
}

test "a save that fails ends the animation, and leaves the room finished" with scenarios {
  with_tool(() => {
    visit = start_command("sort room -n 12 --memory 4 --output sorted.tsv", has_terminal: true)
    press(visit, "", "No. 1 latest")
    write_file("sorted.tsv/in-a-folder", "")
    visit.type_text("++++")
    expect visit.wait_for_exit(10s) == 1
    said = visit.terminal_output() + visit.stderr()
    expect said.contains(`tape-room: "sorted.tsv"`) and not said.contains("Saved")
    expect run_command("list room").stdout.lines().size == 13
  })
}

// The tool, and a command that prints the saved file.
fn main_with_cat() -> u8 {
  if Env.args()[0] != "cat" { return main.main() }
  io.write_stdout(io.read("{Env.args()[1]}")) catch e { return io.report(1, "{e}") }
  0
}

test "a new file appears whole or not at all, and trying again saves it" with scenarios {
  scenarios.run(main_with_cat, autostart: false, () => {
    _ = run_command(small_sort)
    check_all_or_nothing("{sort} --output room/sorted.tsv", reads: [
      "list room",
      "cat room/sorted.tsv",
    ])
  })
}

test "two sorts that save in one file at once don't mix their lists" with scenarios {
  scenarios.run(main_with_cat, autostart: false, () => {
    _ = run_command(small_sort)
    other = "sort other --no-animation -n 2 --output sorted.tsv"
    check_concurrent("{sort} --output sorted.tsv", other, reads: ["cat sorted.tsv"])
  })
}

test "only `sort` takes the option" with scenarios {
  with_tool(() => {
    expect run_command("{each("list room", "census")} --output sorted.tsv").exit_code == 2
  })
}

fn already_there(path: Str) -> CommandResult {
  refused(
    "\"{path}\": it's already there, and may be your census, so give --census or another name"
  )
}

test "a census that has been edited since its sort isn't saved over" with scenarios {
  with_tool(() => {
    write_file("g.tsv", file_of(goblins[..3]))
    _ = run_command("{sort} --census g.tsv")
    edited = file_of(goblins[..3] + ["Newt\t51\tRatchet\tsock thief\t9\t2\t0"])
    write_file("g.tsv", edited)
    expect run_command("{sort} --output g.tsv") == already_there("g.tsv")
    expect read_file("g.tsv") == edited

    write_file("out.tsv", old_list)
    again = "sort again --no-animation --output out.tsv"
    expect run_command("{again} --census g.tsv").stdout.ends_with("Saved 4 goblins.\n")
    expect run_command(again) == printed("""
      Power on: resuming from checkpoint 5.
      Roll call: 4 goblins, in order, and each exactly once.
      Saved 4 goblins.
      """)
  })
}

test "made-up goblins replace any file" with scenarios {
  with_tool(() => {
    if each(false, true) { _ = run_command("{sort} --goblins 5") }
    write_file("out.tsv", old_list)
    expect run_command("{sort} --goblins 5 --output out.tsv").stdout.ends_with("Saved 5 goblins.\n")
    expect read_file("out.tsv") == run_command("list room").stdout
  })
}

// Ways in which a file may differ from the list.
type Edit = nothing | cut(size: u8) | set(at: u8, byte: u8) | add(List<u8>) | rewrite(List<u8>)

fn edited(list: Str, change: Edit) -> List<u8> {
  var bytes = copy list.bytes
  match change {
    :nothing => {}
    :cut(size) => bytes.truncate(size)
    :set(at, byte) => bytes[Int(at) % list.size] = byte
    :add(more) => bytes.extend(more)
    :rewrite(other) => bytes = other
  }

  bytes
}

// Leaves a file's room with the whole census on tape, at its last checkpoint or the one before.
fn sort_goblins(is_finished: Bool) {
  write_file("goblins.tsv", file_of(goblins))
  _ = run_command("{sort} --census goblins.tsv --memory 4")
  if is_finished { return }
  latest = ["room/checkpoint-1", "room/checkpoint-2"].max_by(
    card => checkpoint.from_card(scenarios.read_file_bytes(card) else [])?.serial else 0
  ) else panic("there are two")
  write_file(latest, "")
}

test "without --census, a file's room saves over nothing but an empty file or its own list" (
  change: Edit,
  is_finished: Bool,
) with scenarios {
  list = file_of(plainly_sorted(goblins, :name))
  contents = edited(list, change)
  with_tool(() => {
    sort_goblins(is_finished)
    write_file("out.tsv", contents)
    before = snapshot()
    result = run_command("{sort} --output out.tsv")
    if contents.is_empty() or (is_finished and contents == list.bytes) {
      expect result.exit_code == 0 and read_file("out.tsv") == list
    } else {
      expect result == already_there("out.tsv")
      expect snapshot() == before
    }
  })
}

test "nor over a file that's written while it works" with scenarios {
  list = file_of(plainly_sorted(goblins, :name))
  with_tool(() => {
    sort_goblins(is_finished: true)
    if each(false, true) { write_file("out.tsv", each("", list)) }
    visit = start_command("sort room --output out.tsv", has_terminal: true)
    scenarios.wait_for(1s, () => visit.terminal_output().contains("Power on"))
    write_file("out.tsv", list.replace("Nib", "Nub"))
    expect visit.wait_for_exit(10s) == 1
    expect read_file("out.tsv") == list.replace("Nib", "Nub")
  })
}

test "nor over its own list, if the room loses a file while it works" with scenarios {
  with_tool(() => {
    sort_goblins(is_finished: true)
    write_file("out.tsv", file_of(plainly_sorted(goblins, :name)))
    visit = start_command("sort room --output out.tsv", has_terminal: true)
    scenarios.wait_for(1s, () => visit.terminal_output().contains("Power on"))
    scenarios.remove_file("room/tape-b")
    expect visit.wait_for_exit(10s) == 1
    expect (visit.terminal_output() + visit.stderr()).contains("can't be checked")
  })
}

test "nor over one that it can't check, because the room is damaged" with scenarios {
  (name, is_lost) = each(("tape-d", false), ("tape-d", true), ("tape-b", true))
  contents = each(file_of(plainly_sorted(goblins, :name)), old_list)
  with_tool(() => {
    sort_goblins(is_finished: true)
    write_file("out.tsv", contents)
    if is_lost { scenarios.remove_file("room/{name}") } else { write_file("room/{name}", "moths") }
    before = snapshot()
    result = run_command("{sort} --output out.tsv")
    expect result.exit_code == 1 and result.stdout == "" and snapshot() == before
    expect result.stderr.starts_with(`tape-room: "out.tsv": it's already there`)
    expect result.stderr.ends_with("so give --census or another name\n")
    if contents != old_list {
      expect result.stderr.contains(if is_lost { name } else { "tape D is damaged" })
    }
  })
}

const hidden_name = ".out.tsv.d914e03d42dbc2ec.saving~"

test "a census that has the name of the output's hidden file isn't removed" with scenarios {
  has_other_sort = each(false, true)
  with_tool(() => {
    if has_other_sort { _ = run_command(small_sort) }
    write_file(hidden_name, file_of(goblins[..2]))
    result = run_command("{sort} --census {hidden_name} --output out.tsv")
    expect read_file(hidden_name) == file_of(goblins[..2])
    expect result.exit_code == Int(has_other_sort)
    if has_other_sort { expect result.stdout == "" }

    expect run_command("sort third --no-animation --census {hidden_name}") == printed("""
      Power on: 2 goblins to sort, with room in memory for 2,000.
      Dealing sorted runs onto A, B and C.
      The sorted census is on A.
      Roll call: 2 goblins, in order, and each exactly once.
      """)
  })
}

// The files that this command makes and doesn't leave, found by pausing it at each step.
fn passing_files_of(command: Str) -> List<Text> {
  var names = Set<Text>()
  for operation in 1..1000 {
    (_, seen) = sim.pause_at_file_operation(
      operation,
      1m,
      () => run_command(command),
      _ => snapshot().files.keys(),
    )

    // The fake disk has a zero in place of the name of a file that's open but removed.
    found = seen else return names.keys().filter(name => not snapshot().files.has(name))
    names.extend(found.filter(name => not name.has(0)))
  }

  panic("a small sort has ended by now")
}

type Naming = direct | symbolic_link | hard_link

// Puts the census at this place, and returns a name that leads there.
fn plant_census(place: Str, naming: Naming, mode: Int) -> Text {
  (target, link) = (system.any_path(place), system.any_path("link"))
  for path in [target, link] { io.remove(path) }
  io.save(target, file_of(goblins[..2]))
  file_details.chmod(target, mode)
  match naming {
    :direct => return place
    :symbolic_link => file_details.make_symlink(target, link)
    :hard_link => file_details.make_hard_link(target, link)
  }

  "link"
}

test "the census stays, even at a name that a sort uses for a file of its own" with scenarios {
  set_time_limit(120s)
  (naming, mode) = (each(Naming.all), each(0o644, 0o444))
  options = each("", "--output out.tsv", "--output out.tsv --by age")
  with_tool(() => {
    write_file("goblins.tsv", file_of(goblins[..2]))
    _ = run_command("{sort} --census goblins.tsv")
    places = passing_files_of("{sort} --census goblins.tsv --output out.tsv")
    expect places.size == 3  // There's a hidden file for the output, and for each card.
    for place in places {
      main_host().run_function(() => {
        name = plant_census(place, naming, mode) catch e { panic("{e}") }
        _ = run_command("{sort} --census {name} {options}")
        for path in [name, place] {
          expect (io.read_text(system.any_path(path)) catch e { "{e}" }) == file_of(goblins[..2])
        }
      })
    }
  })
}
