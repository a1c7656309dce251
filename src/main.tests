// These tests run the real main on a simulated machine.
import sim
import tasks
import ./checkpoint
import ./ledger { Job }
import ./scenes { press, refused, with_tool }
import server/scenarios {
  main_host, start_command, CommandResult, check_all_or_nothing, check_concurrent, read_file,
  read_file_bytes, run_command, write_file,
}

const small_sort = "sort room --no-animation -n 9 --memory 4"

test "a census has a line for each goblin, and depends on its seed" with scenarios {
  with_tool(() => {
    census = run_command("census -n 3").stdout
    expect census.lines().map(line => line.split('\t').get(1) else "") == ["number", "1", "2", "3"]
    expect run_command("census -n 3").stdout == census
    expect run_command("census -n 3 --seed 2").stdout != census
  })
}

test "a sort reports each phase" with scenarios {
  with_tool(() => {
    expect run_command("sort room --no-animation -n 16 --memory 4").stdout.lines() == [
      "Power on: 16 goblins to sort, with room in memory for 4.",
      "Dealing sorted runs onto A, B and C.",
      "Phase 1 of 2: merging A, B and C onto D (2 + 2 + 1 runs, 1 dummy).",
      "Phase 2 of 2: merging D, A and B onto C (1 + 1 + 1 runs).",
      "The sorted census is on C.",
      "Roll call: 16 goblins, in order, and each exactly once.",
    ]
  })
}

test "the list is the census's lines, sorted" with scenarios {
  options = "-n {each(0, 1, 50)} --seed 9"
  with_tool(() => {
    expect run_command("sort room --no-animation --memory 8 {options}").exit_code == 0
    census = run_command("census {options}").stdout.lines().map(line => "{line}\n")
    expect run_command("list room")
      == CommandResult { stdout: census[0] + census[1..].sorted().join("") }
  })
}

test "a gremlin's power cuts are spread out, tear checkpoints, and change nothing" with scenarios {
  with_tool(() => {
    _ = run_command("sort steady --no-animation -n 60 --memory 8")
    report = run_command("sort room --no-animation -n 60 --memory 8 --power-cuts 60").stdout
    expect report.count("Power cut") == 60
    expect report.count("halfway through") == report.count("a torn checkpoint is rejected") > 0
    expect report.cut_text("Phase 1 of 3").1?.contains("Power cut") == true
    expect run_command("list room") == run_command("list steady")
  })
}

test "a room keeps the sort that it has begun" with scenarios {
  with_tool(() => {
    _ = run_command(small_sort)
    sorted = run_command("list room")
    expect run_command("sort room --no-animation {each("-n 10", "--memory 8", "--seed 2")}")
      == refused("this room has another sort: --goblins 9 --memory 4 --seed 1")
    expect run_command("sort room --no-animation").stdout.contains("resuming from checkpoint")
    expect run_command("list room") == sorted
  })
}

test "there's no list until a sort has finished" with scenarios {
  with_tool(() => {
    expect run_command("list room") == refused("there's no finished sort in this room")
    _ = run_command(small_sort)

    // Losing the last checkpoint goes back to the end of the last phase.
    is_refused = ["room/checkpoint-1", "room/checkpoint-2"].map(card => {
      whole = read_file_bytes(card) else panic("a finished room has both cards")
      write_file(card, whole[..20])
      listed = run_command("list room")
      write_file(card, whole)
      listed == refused("there's no finished sort in this room")
    })

    expect is_refused.count(it_was => it_was) == 1
  })
}

test "a finished room that has lost its previous card isn't called unfinished" with scenarios {
  with_tool(() => {
    _ = run_command(small_sort)
    cards = ["room/checkpoint-1", "room/checkpoint-2"]
    previous = cards.min_by(
      card => checkpoint.from_card(read_file_bytes(card) else [])?.serial else 0
    ) else panic("there are two")
    scenarios.remove_file(previous)
    expect run_command("list room") == refused("\"{previous}\": no such file or folder")
  })
}

test "damage is reported" with scenarios {
  with_tool(() => {
    _ = run_command(small_sort)
    write_file("room/tape-d", "moth holes")
    expect run_command("list room").stderr == "tape-room: tape D is damaged at block 0\n"
    expect run_command(small_sort).exit_code == 1

    for card in ["room/checkpoint-1", "room/checkpoint-2"] { write_file(card, "soup stain") }
    expect run_command(small_sort)
      == refused("the tapes have been written, but neither checkpoint can be read")
  })
}

test "a card that no sort could have saved is reported, despite a good checksum" with scenarios {
  with_tool(() => {
    var forged = ledger.Ledger.new(Job { goblins: 9, memory: 4, seed: 1 })
    forged.reels[ledger.census_drive].end = 10
    _ = run_command(small_sort)
    write_file("room/checkpoint-1", "")
    write_file("room/checkpoint-2", checkpoint.following(none, forged).card())
    expect run_command(each(small_sort, "sort room", "list room"))
      == refused("checkpoint 1 is damaged: no sort could have saved it")
  })
}

test "someone's own file isn't taken for a torn card" with scenarios {
  with_tool(() => {
    write_file("room/checkpoint-1", "a week of training")
    sorted = run_command(small_sort)
    expect read_file("room/checkpoint-1") == "a week of training"
    expect sorted
      == refused("this folder isn't a whole room, and a sort would overwrite checkpoint-1")
  })
}

test "a room that has lost both its cards is left as it is" with scenarios {
  with_tool(() => {
    write_file("room/tape-a", "goblins")
    expect run_command(small_sort).exit_code == 1
    expect read_file("room/checkpoint-1") is none and read_file("room/tape-b") is none
  })
}

test "options out of range are refused" with scenarios {
  with_tool(() => {
    options = each("-n -1", "--memory 0", "--memory 6", "--memory 4100")
    expect run_command("sort room --no-animation {options}").exit_code == 2
  })
}

test "a kill, a power loss or a failing disk at any file operation loses nothing" with scenarios {
  set_time_limit(120s)
  with_tool(() => check_all_or_nothing(small_sort, reads: ["list room"]))
}

// A simulated thread only runs while the others wait, so this gives each early sync its turn.
type Unhurried {}

Unhurried is Hardware {
  forward is_blank, read_block, write_block, read_card, punch_card, sync_card, wipe_card

  fn sync_tapes(self) -> Hardware.sync_tapes {
    _ = tasks.sleep(1ms)
    Hardware.sync_tapes()
  }
}

// With buffers this tiny, a small sort writes and syncs as often as a large one.
fn main_syncing_early() -> u8 {
  if Env.args()[0] != "sort" { return main() }
  {
    (_lock, unopened) = folder.lock_to_sort("room")
    with Hardware = unopened.open(piece_size: 16) {
      with Hardware = Unhurried {} {
        job = Job { goblins: 18, memory: 4, seed: 1 }
        batch.sort(job, 0, folder.open_tapes_to_sync("room"), early_sync_size: 32)
      }
    }
  } catch e {
    return io.report(1, "tape-room: {e}")
  }

  0
}

test "nor does one while the tapes are written in pieces and synced early" with scenarios {
  set_time_limit(240s)
  scenarios.run(main_syncing_early, autostart: false, () => {
    check_all_or_nothing("sort", reads: ["list room"])
  })
}

test "two commands at once don't share a room" with scenarios {
  other = each(small_sort, "sort room --no-animation -n 5 --memory 4", "list room")
  with_tool(() => {
    check_concurrent(small_sort, other, reads: ["list room"], busy: [
      "someone else is in this room",
    ])
  })
}

test "a list keeps a sort out of the room until it has printed its last line" with scenarios {
  with_tool(() => {
    _ = run_command(small_sort)
    whole = run_command("list room")

    // A list's last file operation is a read of the final tape.
    var last_sort: CommandResult? = none
    for operation in 1..1000 {
      (listed, sorted) = sim.pause_at_file_operation(
        operation,
        1m,
        () => run_command("list room"),
        _ => run_command(small_sort),
      )

      expect listed == whole
      last_sort = sorted else break
    }

    expect last_sort == refused("someone else is in this room")
  })
}

test "a visitor throws the switch, tears a checkpoint, leaves and comes back" with scenarios {
  with_tool(() => {
    visit = start_command("sort room -n 12 --memory 4", has_terminal: true)
    press(visit, "", "No. 1 latest")
    press(visit, " ", "The power is off")
    press(visit, " ", "resuming from checkpoint 1.")
    press(visit, "t", "TORN")
    press(visit, " ", "a torn checkpoint is rejected")
    expect run_command("list room") == refused("someone else is in this room")
    visit.type_text("q")
    expect visit.wait_for_exit(1s) == 0

    return_visit = start_command("sort room", has_terminal: true)
    press(return_visit, "++++", "Roll call: 12 goblins")
    return_visit.type_text("q")
    expect return_visit.wait_for_exit(1s) == 0
    expect run_command("list room").stdout.lines().size == 13
  })
}

test "a breakdown ends the animation, and is reported" with scenarios {
  with_tool(() => {
    visit = start_command("sort room -n 12 --memory 4", has_terminal: true)
    press(visit, "", "No. 2 latest")
    main_host().edit_disk(disk => disk.files["room/tape-d"][9] ^= 1)
    visit.type_text("++++")
    expect visit.wait_for_exit(10s) == 1
    expect (visit.terminal_output() + visit.stderr()).contains("tape D is damaged at block 0")
  })
}

test "the animation says so if there's no terminal" with scenarios {
  with_tool(() => {
    expect run_command("sort room")
      == refused("the animation needs a terminal, so try --no-animation")
  })
}

test "it says the same if only its input or its output isn't the terminal" with scenarios {
  with_tool(() => {
    visit = if each(false, true) {
      start_command("sort room", has_piped_output: true, has_terminal: true)
    } else {
      start_command("sort room", piped_input: "q", has_terminal: true)
    }

    expect visit.wait_for_exit(1s) == 1
    expect (visit.terminal_output() + visit.stderr()).contains("the animation needs a terminal")
  })
}

// The first release made these rooms, and was killed at a different stage in all but one. The last
// release to have only made-up goblins made `packed`, and was killed before its first merge.
const old_rooms = embed "old-rooms/"

test "a room from an earlier release is resumed and listed" with scenarios {
  stage = each("counting", "dealing", "merging", "mid-run", "finished", "packed")
  with_tool(() => {
    for (path, bytes) in old_rooms { write_file(path, bytes) }
    _ = run_command("sort new --no-animation -n 40 --memory 8 --seed 5")
    report = run_command("sort {stage} --no-animation --power-cuts {each(0, 9)}").stdout
    expect report.starts_with("Power on: resuming") and report.contains("Roll call: 40 goblins")
    expect run_command("list {stage}") == run_command("list new")
  })
}

test "a room that has another sort isn't touched, even to make a file that it has lost"
    with scenarios {
  with_tool(() => {
    _ = run_command(small_sort)
    scenarios.remove_file("room/tape-a")
    expect run_command("sort room --no-animation -n 10").exit_code == 1
    expect read_file_bytes("room/tape-a") is none
  })
}
