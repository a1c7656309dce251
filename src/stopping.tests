// These tests run the real main on a simulated machine, and stop a sort as it begins.
import server/scenarios {
  CommandResult, main_host, read_file, run_command, start_command, write_file,
}
import ./own_fakes { awkward_lines, file_of }
import ./scenes { refused, screen, with_tool }

fn with_censuses(scene: fn()) {
  with_tool(() => {
    write_file("goblins.tsv", file_of(awkward_lines(3, 1)))
    write_file("nobody.tsv", file_of([]))
    write_file("other.tsv", file_of(awkward_lines(3, 2)))
    scene()
  })
}

// `census` is the option that resuming may need, and `options` are the rest.
table Begun | census: Str            | options: Str               | description: Str {
  made_up   | ""                     | "-n 3 --seed 7 --memory 4" | "--goblins 3 --memory 4 --seed 7"
  own       | "--census goblins.tsv" | "--by age --memory 4"      | "a file's, with --by age --memory 4"
  nobody    | "--census nobody.tsv"  | "--by clan --memory 4"     | "a file's, with --by clan --memory 4"
}

const sort = "sort room --no-animation"

// The room refuses every other job, and finishes this one without being told it again.
fn expect_job_kept(job: Begun) {
  for other in ["-n 4", "--census other.tsv", "{job.census} --memory 8"] {
    expect run_command("{sort} {other}") == refused("this room has another sort: {job.description}")
  }

  unaided = run_command(sort)
  if unaided.exit_code != 0 {
    expect job is not :made_up
      and unaided == refused("the census isn't all on tape yet, so resuming needs --census again")
    expect run_command("{sort} {job.census}").exit_code == 0
  }

  expect run_command("sort steady --no-animation {job.census} {job.options}").exit_code == 0
  expect run_command("list room") == run_command("list steady")
}

type Stop = quit | switch | tear | interrupt | kill | power_loss

fn visit_briefly(options: Str, time: Duration, stop: Stop) {
  visit = start_command("sort room {options}", has_terminal: true)
  if stop is :tear { visit.type_text("t") }
  scenarios.wait_for(1s, () => visit.terminal_output().contains("Power on"))
  scenarios.wait(time)
  match stop {
    :quit | :tear => visit.type_text("q")
    :switch => visit.type_text(" q")
    :interrupt => visit.signal(:int)
    :kill => visit.signal(:kill)
    :power_loss => main_host().power_loss()
  }

  _ = visit.wait_for_exit(1s)
}

test "a room that has been shown keeps its job, however soon and often it's stopped"
    with scenarios {
  (job, time, stop) = (each(Begun.all), each(0ms, 500ms, 1s), each(Stop.all))
  is_stopped_again = each(false, true)
  with_censuses(() => {
    visit_briefly("{job.census} {job.options}", time, stop)
    if is_stopped_again { visit_briefly(job.census, time, stop) }
    expect_job_kept(job)
  })
}

test "so does one that has said \"Power on\", whatever fails before or after" with scenarios {
  set_time_limit(240s)
  job = each(Begun.all)
  with_censuses(() => {
    var stopped = CommandResult {}
    simulate(() => stopped = run_command("{sort} {job.census} {job.options}"))
    main_host().power_loss()
    if stopped.stdout.contains("Power on") { expect_job_kept(job) }
  })
}

test "a file's sort that's stopped before its first checkpoint doesn't forget the file"
    with scenarios {
  with_tool(() => {
    census = run_command("census -n 9").stdout
    write_file("g.tsv", census)
    visit = start_command("sort room --census g.tsv", has_terminal: true)
    scenarios.wait(200ms)
    expect screen(visit).contains("Power on: 9 goblins")
    visit.type_text(" q")
    expect visit.wait_for_exit(1s) == 0

    expect run_command("{sort} -n 5 --output g.tsv")
      == refused("this room has another sort: a file's, with --by name --memory 16")
    expect run_command("{sort} --output g.tsv")
      == refused("the census isn't all on tape yet, so resuming needs --census again")
    expect read_file("g.tsv") == census
  })
}

test "an animation that's refused for want of a terminal leaves the room free" with scenarios {
  with_censuses(() => {
    visit = match each(0..3) {
      0 => start_command("sort room")
      1 => start_command("sort room", has_piped_output: true, has_terminal: true)
      else => start_command("sort room", piped_input: "q", has_terminal: true)
    }

    expect visit.wait_for_exit(1s) == 1
    expect run_command("{sort} -n 3").exit_code == 0
  })
}

test "a job card doesn't stand in for the checkpoint that written tapes have lost" with scenarios {
  with_censuses(() => {
    visit_briefly("-n 240", 0ms, :quit)
    write_file("room/tape-d", "goblins")
    scenarios.remove_file("room/checkpoint-2")
    expect run_command(sort)
      == refused("this folder isn't a whole room, and a sort would overwrite tape-d")
    expect read_file("room/checkpoint-2") is none

    write_file("room/checkpoint-2", "soup stain")
    expect run_command(sort)
      == refused("the tapes have been written, but neither checkpoint can be read")

    // That comes before the want of a terminal.
    expect run_command("sort room") == run_command(sort)
  })
}
