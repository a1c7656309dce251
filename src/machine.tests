import io
import system { FakeDisk }
import ./cards
import ./census_changes
import ./discrepancy { Discrepancy }
import ./fakes { FakeHardware, final_tape, packed, plainly_sorted, run_for }
import ./goblin
import ./hardware { Hardware }
import ./inspection
import ./own_fakes { awkward_lines, census_of, final_lines, job_for }
import ./own_goblin { Column }
import ./roll_call
import ./source { Given }

with Hardware = FakeHardware {}, Fs, Disk, FileInfo, FileControl = FakeDisk.new()

// Unlike `goblins_held`, this counts those in a buffer that have been merged already.
fn Machine.goblins_stored(self) -> Int {
  @pending_goblins().size + @inputs.headers.sum(header => header?.count else 0)
}

fn run_to_end(edit machine: Machine) {
  while not machine.is_finished() {
    _ = machine.step()
    expect machine.goblins_stored() <= machine.ledger.job.memory
    if machine.half_punched is some(next) { expect inspection.is_checkpoint(next) }
  }
}

test "every small census is sorted, within working memory and reading in sequence" {
  job = Job { goblins: each(0..=130), memory: each(4, 12), seed: 1 }
  var machine = power_up(job)
  run_to_end(edit machine)
  expect final_tape(machine.ledger) == plainly_sorted(job)
}

test "a census with many namesakes is sorted" {
  job = Job { goblins: 5000, memory: 100, seed: 2 }
  var machine = power_up(job)
  run_to_end(edit machine)
  sorted = final_tape(machine.ledger)
  expect sorted == plainly_sorted(job)
  expect sorted.chunks_by(one => one.name()).size < 4900

  // The 50 runs are padded to 57, which takes six phases.
  expect machine.ledger.phase == 6
}

test "a damaged block stops the sort" {
  var machine = power_up(Job { goblins: 40, memory: 8, seed: 1 })
  while machine.ledger.stage is not :merging { _ = machine.step() }
  Hardware.tapes[1][2][20] ^= 1
  expect run_to_end(edit machine) fails tape.Damaged { drive: 1, index: 2 }
}

fn expect_sorted_in_the_end(job: Job) {
  var machine = power_up(job)
  run_to_end(edit machine)
  expect final_tape(machine.ledger) == plainly_sorted(job)
}

// A sort of 75 goblins in blocks of two takes fewer steps than this.
const longest_sort = 600

test "the power may fail after any step" {
  job = Job { goblins: 75, memory: 8, seed: 3 }
  steps = each(0..=longest_sort)
  was_finished = run_for(job, steps).is_finished()
  if steps == longest_sort { expect was_finished }
  expect_sorted_in_the_end(job)
}

type CensusSize = Int where 0 <= it <= 200
type BlockSize = Int where 1 <= it <= 5
type Lifetime = Int where 0 <= it <= 60

test "the power may fail again and again" (
  goblins: CensusSize,
  capacity: BlockSize,
  seed: u64,
  lifetimes: List<Lifetime>,
) {
  job = Job { goblins, memory: 4 * capacity, seed }
  for steps in lifetimes { _ = run_for(job, steps) }
  expect_sorted_in_the_end(job)
}

test "a sort finishes even if the power never lasts for as long as the last merge takes" {
  job = Job { goblins: 240, memory: 16, seed: 1 }
  steps = each(60..70)
  expect List.filled_by(100, _ => run_for(job, steps).is_finished()).has(true)
  expect_sorted_in_the_end(job)
}

test "after each checkpoint is torn, the machine resumes from the one before" {
  job = Job { goblins: 100, memory: 8, seed: 4 }
  var machine = power_up(job), torn = 0
  while not machine.is_finished() {
    _ = machine.step()
    if machine.half_punched is some(next) and next.serial > torn {
      torn = next.serial
      previous = machine.saved
      machine = power_up(job)
      expect machine.saved == previous and machine.pending.is_empty()
    }
  }

  expect torn > 20 and final_tape(machine.ledger) == plainly_sorted(job)
}

test "a checkpoint may be damaged long after it was saved" {
  job = Job { goblins: 75, memory: 8, seed: 3 }
  lost = run_for(job, each(5..=longest_sort))
  if lost.half_punched is none and lost.saved is some(saved) and saved.serial > 1 {
    Hardware.cards[saved.slot()][15] ^= 1
    expect cards.latest_checkpoint()?.serial == saved.serial - 1
    expect_sorted_in_the_end(job)
  }
}

test "tapes are left alone if both checkpoints are lost" {
  job = Job { goblins: 75, memory: 8, seed: 3 }
  _ = run_for(job, 100)
  Hardware.cards = [[], []]
  expect power_up(job) fails cards.NoCheckpoint {}
}

fn run_until_punching(job: Job) {
  var machine = power_up(job)
  while machine.half_punched is none { _ = machine.step() }
}

test "the only whole card isn't punched over, even if it's been moved to the other slot" {
  job = Job { goblins: 75, memory: 8, seed: 3 }
  saved = run_for(job, each(20, 30)).saved else panic("a checkpoint has been saved")
  Hardware.cards = [[], []]
  Hardware.cards[1 - saved.slot()] = saved.card()
  expect run_until_punching(job) fails WrongCard { serial: saved.serial }
  expect cards.latest_checkpoint() == saved
}

test "a sort is resumed from a card that's been copied over the other" {
  job = Job { goblins: 75, memory: 8, seed: 3 }
  saved = run_for(job, each(20, 30)).saved else panic("a checkpoint has been saved")
  Hardware.cards = [saved.card(), saved.card()]
  expect_sorted_in_the_end(job)
}

test "a checkpoint that couldn't be synced isn't used" {
  job = Job { goblins: 75, memory: 8, seed: 3 }
  var machine = run_for(job, 100)
  Hardware.sync_card.answer_next(:timed_out)
  expect run_to_end(edit machine) fails NoAnswer {}
  expect cards.latest_checkpoint() == machine.saved
}

test "the largest censuses, whose records are wider, are sorted in the same way" {
  job = Job { goblins: 1 << each(24, 32, 40, 48, 56), memory: 12, seed: 1 }
  var machine = power_up(job)
  while machine.ledger.reels[census_drive].end < 30 { _ = machine.step() }

  // The rest of the census would take too long, so this skips it.
  machine.ledger.stage = :dealing
  machine.blocks_until_checkpoint = 0
  run_to_end(edit machine)
  expect final_tape(machine.ledger) == plainly_sorted(Job { ..job, goblins: 90 })
}

// Changes a block, and gives it a good checksum.
fn forge(ledger: Ledger, drive: Drive, index: Size, change: fn(edit List<u8>, edit Bool)) {
  (label, shape) = (ledger.label(drive, index), ledger.job.shape())
  bytes = copy Hardware.tapes[drive][index]
  header = block.decode(label, shape, bytes) else panic("the block is whole")
  var records = copy header.records(bytes, shape.record_size), ends_run = header.ends_run
  change(edit records, edit ends_run)
  Hardware.tapes[drive][index] = block.encode(label, shape, records, ends_run)
}

// Each block that the latest checkpoint has still to begin.
fn unread_blocks(ledger: Ledger) -> List<(Drive, Size)> {
  var blocks = List<(Drive, Size)>()
  for drive, reel in ledger.reels {
    for index in reel.start + Int(reel.taken > 0)..reel.end { blocks.push((drive, index)) }
  }

  blocks
}

// Whether the sort and its roll call end in a right answer or a report of damage, and in good time.
fn is_sorted_or_reported(job: Job) -> Bool {
  ended = run_for(job, longest_sort) catch tape.Damaged(_) { return true }
  if not ended.is_finished() { return false }
  _ = roll_call.call(ended.ledger) catch Discrepancy(_) { return true }
  Hardware.heads = [none; 4]
  final_tape(ended.ledger) == plainly_sorted(job)
}

const forged_job = Job { goblins: 59, memory: 12, seed: 3 }

// Stops a sort part way, and then runs the trial on a fresh copy of the room for each unread block.
fn for_each_unread_block<E>(steps: Int, trial: fn(Ledger, Drive, Size) fails E) {
  saved = run_for(forged_job, steps).saved else panic("a checkpoint has been saved")
  if saved.ledger.stage is :finished { return }
  (tapes, cards) = (copy Hardware.tapes, copy Hardware.cards)
  for (drive, index) in unread_blocks(saved.ledger) {
    Hardware.tapes = tapes
    Hardware.cards = cards
    trial(saved.ledger, drive, index)
  }
}

test "a record of all ones or all zeros is reported at its block, despite a good checksum" {
  (place, filler) = (each(0..3), each(u8(0), 0xff))
  for_each_unread_block(each(0..12) * 25 + 15, (ledger, drive, index) => {
    forge(ledger, drive, index, (edit records, edit _ends_run) => {
      records[min(9 * place, records.size - 9)..][..9].fill(filler)
    })

    // Only the roll call reads what the last phase writes.
    if ledger.stage is :merging and ledger.tally.level == 1 and ledger.is_output(drive) {
      expect roll_call.call(run_for(forged_job, longest_sort).ledger) fails :stranger(_)
    } else {
      expect run_for(forged_job, longest_sort) fails tape.Damaged { drive, index }
    }
  })
}

test "a flipped end-of-run mark never crashes the sort, or spoils its answer" {
  for_each_unread_block(each(0..30) * 10 + 5, (ledger, drive, index) => {
    forge(ledger, drive, index, (edit _records, edit ends_run) => ends_run = not ends_run)
    expect is_sorted_or_reported(forged_job)
  })
}

test "a block that's been cut short in the middle of its merge is reported" {
  saved = run_for(forged_job, each(100..300)).saved else panic("a checkpoint has been saved")
  drive = saved.ledger.reels.find_where(reel => reel.taken > 0) else return
  reel = saved.ledger.reels[drive]
  forge(saved.ledger, drive, reel.start, (edit records, edit ends_run) => {
    records.truncate(9)
    ends_run = true
  })

  expect run_for(forged_job, longest_sort) fails tape.Damaged { drive, index: reel.start }
}

type Forgery =
  | set_byte(at: u8, value: u8)
  | replace_goblin(at: u8, number: u8, details: u32)
  | drop_goblin
  | flip_mark

test "no forged blocks crash the sort, stall it or pass the roll call" (
  steps: u8,
  forgeries: List<(u8, Forgery)>,
) {
  saved = run_for(forged_job, Int(steps) + 15).saved else panic("a checkpoint has been saved")
  blocks = unread_blocks(saved.ledger)
  for (choice, forgery) in forgeries.first_items(if blocks.is_empty() { 0 } else { 4 }) {
    (drive, index) = blocks[Int(choice) % blocks.size]
    forge(saved.ledger, drive, index, (edit records, edit ends_run) => match forgery {
      :set_byte(at, value) => records[Int(at) % records.size] = value
      :replace_goblin(at, number, details) => {
        twin = Record { ..packed(goblin.made_up(forged_job.seed, number)), details }
        twin.store(edit records, 9, Int(at) % (records.size / 9))
      }
      :drop_goblin => records.truncate(max(records.size - 9, 9))
      :flip_mark => ends_run = not ends_run
    })
  }

  expect is_sorted_or_reported(forged_job)
}

// Sorts the lines as the user's own census, and cuts the power after each of these lifetimes.
fn expect_own_sorted(lines: [Text], memory: ledger.Memory, order: Column, lifetimes: [Int]) {
  file = census_of(lines)
  job = job_for(file, memory, order)
  with Source = Given { file } {
    for steps in lifetimes { _ = run_for(job, steps) }
    var machine = power_up(job)
    run_to_end(edit machine)
    expect final_lines(machine.ledger) == own_fakes.plainly_sorted(lines, order)
    Hardware.heads = [none; 4]
    _ = roll_call.call(machine.ledger)
  }
}

test "every small census of the user's own is sorted, within memory and reading in sequence" {
  expect_own_sorted(awkward_lines(each(0..=40), 1), each(4, 12), each(Column.all), [])
}

test "the power may fail after any step of the user's own sort" {
  expect_own_sorted(awkward_lines(75, 2), 8, :age, [each(0..=longest_sort)])
}

test "it may fail there again and again" (
  goblins: CensusSize,
  capacity: BlockSize,
  seed: u64,
  order: Column,
  lifetimes: List<Lifetime>,
) {
  expect_own_sorted(awkward_lines(goblins, seed), 4 * capacity, order, lifetimes.map(n => Int(n)))
}

test "the file is needed just until a checkpoint has the whole census on tape" {
  lines = awkward_lines(each(0, 1, 13), 3)
  file = census_of(lines)
  job = job_for(file, 8, :name)
  saved =
    (with Source = Given { file } { run_for(job, each(2..40)).saved }) else panic("one is saved")
  if saved.ledger.stage is :counting and saved.ledger.reels[census_drive].end * 2 < lines.size {
    expect run_for(job, longest_sort) fails source.NeedsFile {}
  } else {
    expect final_lines(run_for(job, longest_sort).ledger) == own_fakes.plainly_sorted(lines, :name)
  }
}

test "no checkpoint has a goblin from a changed file, even one that's soon put back" {
  lines = awkward_lines(30, 4)
  file = census_of(lines)
  job = job_for(file, 8, :name)
  (first, handle) = (own_fakes.file_of(lines), io.open_to_write("census"))
  (changed_at, changed_for) = (each(0..36), each(1, 2, 5, longest_sort))
  with Source = Given { file } {
    var machine = power_up(job), steps = 0
    while not machine.is_finished() {
      if steps == changed_at { handle.write_at(0, first.replace("00", "11")) }
      if steps == changed_at + changed_for { handle.write_at(0, first) }
      _ = machine.step() catch census_changes.Changed(_) { break }
      steps += 1
    }

    if changed_at == 0 { expect not machine.is_finished() }
    handle.write_at(0, first)
    expect final_lines(run_for(job, longest_sort).ledger) == own_fakes.plainly_sorted(lines, :name)
  }
}

type OwnForgery = set_byte(at: u16, value: u8) | repeat_goblin(at: u8) | drop_goblin | flip_mark

test "no forged blocks crash the user's own sort, stall it or pass the roll call" (
  steps: u8,
  order: Column,
  forgeries: List<(u8, OwnForgery)>,
) {
  lines = awkward_lines(59, 5)
  file = census_of(lines)
  job = job_for(file, 12, order)
  size = job.record_size()
  with Source = Given { file } {
    saved = run_for(job, Int(steps) + 15).saved else panic("a checkpoint has been saved")
    blocks = unread_blocks(saved.ledger)
    for (choice, forgery) in forgeries.first_items(if blocks.is_empty() { 0 } else { 4 }) {
      (drive, index) = blocks[Int(choice) % blocks.size]
      forge(saved.ledger, drive, index, (edit records, edit ends_run) => match forgery {
        :set_byte(at, value) => records[Int(at) % records.size] = value
        :repeat_goblin(at) => {
          twin = copy records[..size]
          records.chunk(Int(at) % (records.size / size), size).copy_from(twin)
        }
        :drop_goblin => records.truncate(max(records.size - size, size))
        :flip_mark => ends_run = not ends_run
      })
    }

    ended = run_for(job, longest_sort) catch tape.Damaged(_) { return }
    expect ended.is_finished()
    _ = roll_call.call(ended.ledger) catch _ { return }
    Hardware.heads = [none; 4]
    expect final_lines(ended.ledger) == own_fakes.plainly_sorted(lines, order)
  }
}

test "a line with no name is reported at its block, despite a good checksum" {
  file = census_of(awkward_lines(59, 5))
  job = job_for(file, 12, :age)
  saved = (with Source = Given { file } { run_for(job, each(45, 70, 110)).saved })
    else panic("it's saved")
  (drive, index) = each(unread_blocks(saved.ledger))
  forge(saved.ledger, drive, index, (edit records, edit _ends_run) => {
    name_size = records[8..].find_or_end('\t')
    records.remove_range(8, 8 + name_size)
    for _ in 0..name_size { records.insert(job.record_size() - name_size, 0) }
  })

  expect run_for(job, longest_sort) fails tape.Damaged { drive, index }
}
