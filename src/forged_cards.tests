// A card with a good checksum may still say anything. These tests use a room's real files, since
// the fake hardware would object to what such a card makes the machine do.
import system { FakeDisk }
import ./census_file { LineSize }
import ./checkpoint { Checkpoint }
import ./fakes { final_tape, open_to_sort, plainly_sorted, run_for }
import ./hardware { Hardware }
import ./ledger { Job, Memory, Stage }
import ./machine
import ./own_fakes
import ./own_goblin { Column }
import ./polyphase { Drive, Tally }
import ./roll_call
import ./source { Given, Source }
import ./strips

with Fs, Disk, FileInfo, FileControl = FakeDisk.new()

const job = Job { goblins: 59, memory: 12, seed: 3 }

// No sort of a forged job that's this small takes as many steps.
const most_goblins = 100
const longest_sort = 3000

table Count | value: Size {
  zero      | 0
  one       | 1
  two       | 2
  few       | 7
  census    | 20
  too_many  | 21
  huge      | 1 << 50
  largest   | 1 << 56
}

type Forgery =
  | serial(Count)
  | goblins(Count)
  | memory(Memory)
  | stage(Stage)
  | phase(Count)
  | start(Drive, Count)
  | end(Drive, Count)
  | taken(Drive, Count)
  | flip_run(Drive)
  | flip_format(Drive)
  | tally(runs: u8, merges: u8)

// The run counts of a sort that has dealt this many runs, and then done this many merges.
fn tally_after(runs: Int, merges: Int) -> Tally {
  var tally = Tally.new()
  for _ in 0..runs { _ = tally.deal() }
  for _ in 0..merges {
    if tally.can_merge() { _ = tally.merge() } else if tally.level > 0 { tally.end_phase() }
  }

  tally
}

fn forge(edit saved: Checkpoint, forgery: Forgery) {
  edit forged = saved.ledger
  match forgery {
    :serial(count) => saved.serial = count.value
    :goblins(count) => forged.job.goblins = count.value
    :memory(memory) => forged.job.memory = memory
    :stage(stage) => forged.stage = stage
    :phase(count) => forged.phase = count.value
    :start(drive, count) => forged.reels[drive].start = count.value
    :end(drive, count) => forged.reels[drive].end = count.value
    :taken(drive, count) => forged.reels[drive].taken = count.value
    :flip_run(drive) => forged.reels[drive].is_in_run = not forged.reels[drive].is_in_run
    :flip_format(drive) => forged.reels[drive].is_packed = not forged.reels[drive].is_packed
    :tally(runs, merges) => forged.tally = tally_after(runs % 16, merges % 16)
  }
}

// Leaves a room with just its latest card, which has these forgeries.
fn forge_room(steps: Int, forgeries: [Forgery]) {
  with Hardware = open_to_sort("room") {
    var saved = run_for(job, steps).saved else panic("a checkpoint has been saved")
    for forgery in forgeries { forge(edit saved, forgery) }
    Hardware.wipe_card(1 - saved.slot())
    Hardware.punch_card(saved.slot(), 0, saved.card())
  }
}

// Fails if the damage is reported.
fn is_sorted_in_good_time() -> Bool {
  with Hardware = open_to_sort("room") {
    _ = strips.survey(machine.power_up(job).ledger)
    ended = run_for(job, longest_sort)
    if not ended.is_finished() { return ended.ledger.job.goblins > most_goblins }
    _ = roll_call.call(ended.ledger)
    final_tape(ended.ledger) == plainly_sorted(ended.ledger.job)
  }
}

test "no one lie on a card crashes the sort, stalls it or spoils its answer" {
  forge_room(each(10, 60, 120, 160, 220, longest_sort), [
    match each(0..7) {
      0 => Forgery.serial(each(Count.all))
      1 => :phase(each(Count.all))
      2 => :stage(each(Stage.all))
      3 => :start(each(0..4), each(Count.all))
      4 => :end(each(0..4), each(Count.all))
      5 => :flip_run(each(0..4))
      else => :tally(each(0, 1, 5, 15), each(0, 1, 4, 15))
    },
  ])

  expect is_sorted_in_good_time() catch _ { true }
}

test "nor do several" (steps: u8, forgeries: List<Forgery>) {
  forge_room(Int(steps) + 2, forgeries.first_items(4))
  expect is_sorted_in_good_time() catch _ { true }
}

test "nor do lies about a census of the user's own" (
  steps: u8,
  forgeries: List<Forgery>,
  longest_line: LineSize?,
  order: Column,
) {
  lines = own_fakes.awkward_lines(59, 1)
  file = own_fakes.census_of(lines)
  own_job = own_fakes.job_for(file, 12, :name)
  with Source = Given { file }, Hardware = open_to_sort("room") {
    var saved = run_for(own_job, Int(steps) + 2).saved else panic("a checkpoint has been saved")
    for forgery in forgeries.first_items(2) { forge(edit saved, forgery) }
    edit own = saved.ledger.job.own else panic("it's the user's own")
    own.order = order
    if longest_line is some(size) { own.contents.longest_line = size }
    Hardware.wipe_card(1 - saved.slot())
    Hardware.punch_card(saved.slot(), 0, saved.card())

    _ = strips.survey(machine.power_up(own_job).ledger).heights(3, 7) catch _ { return }
    ended = run_for(job, longest_sort) catch _ { return }
    expect ended.is_finished()
    _ = roll_call.call(ended.ledger) catch _ { return }
    expect own_fakes.final_lines(ended.ledger) == own_fakes.plainly_sorted(lines, order)
  }
}
