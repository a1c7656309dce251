// The sorting machine. A Machine is all that the room loses when the power is cut, so cutting it is
// just dropping one. It works in steps of at most one block, and may be dropped after any of them.
import ./block { Block }
import ./checkpoint { CardState, Checkpoint, Slot }
import ./goblin { Goblin }
import ./hardware { Hardware }
import ./ledger { Job, Ledger, census_drive }
import ./merge
import ./polyphase { Drive }
import ./tape

// About how many checkpoints are saved while the whole census is written once.
const checkpoints_per_pass = 6

// What a step did.
pub type Event =
  | read(drive: Drive, index: Size)
  | wrote(drive: Drive, index: Size, first: Goblin)
  | sorted_run
  | merged
  | merged_dummies
  | advanced
  | began_checkpoint
  | saved_checkpoint

// `saved` is the latest checkpoint, and `half_punched` the next while it's being written.
//
// `pending` has the goblins that are on their way to a tape: a run that's being dealt, or the next
// block of a merge. `dealing_to` is set once a run has been sorted. In a merge, `buffers` has the
// block at the start of each input, if it has been read.
pub type Machine {
  pub readonly ledger: Ledger,
  pub readonly saved: Checkpoint? = none,
  pub readonly half_punched: Checkpoint? = none,
  pub readonly pending: List<Goblin> = [],
  pub readonly dealing_to: Drive? = none,
  buffers: [Block?; 4] = [none; 4],
  blocks_until_checkpoint: Int = 0,
}
  // A tape is only written at its end, which is past all that the latest checkpoint needs.
  claim if @saved is some(saved) {
    every drive: Drive {
      saved.ledger.reels[drive].is_spent()
        or saved.ledger.reels[drive].end <= @ledger.reels[drive].end
    }
  }

  // The sort stands still while a checkpoint is punched, on the card that isn't the latest.
  claim if @half_punched is some(next) { next.ledger == @ledger and is_spare(next.slot(), @saved) }

spec fn is_spare(slot: Slot, latest: Checkpoint?) -> Bool {
  latest is not some(saved) or slot != saved.slot()
}

// A write destroys the block at `index`, and all that come after it.
spec fn spares_blocks(drive: Drive, index: Size, latest: Checkpoint?) -> Bool {
  saved = latest else return true
  reel = saved.ledger.reels[drive]
  every needed in reel.start..reel.end { needed < index }
}

pub data NoCheckpoint {}

pub NoCheckpoint is Shown {
  fn text(self) -> LogLine {
    "the tapes have been written, but neither checkpoint can be read"
  }
}

pub fn cards() -> [CardState; 2] {
  [checkpoint.state_of(Hardware.read_card(0)), checkpoint.state_of(Hardware.read_card(1))]
}

// Returns none if no sort has begun.
pub fn latest_checkpoint() -> Checkpoint? {
  latest = checkpoint.latest(Hardware.read_card(0), Hardware.read_card(1))

  // The first checkpoint is saved before any tape is written, so no power cut leads to this.
  if latest is none and [0, 1, 2, 3].any(drive => not Hardware.is_blank(drive)) {
    fail NoCheckpoint {}
  }

  latest
}

// Resumes from the latest checkpoint, or begins `job` if there's none.
pub fn power_up(job: Job) -> Machine {
  saved = latest_checkpoint() else return Machine { ledger: Ledger.new(job) }

  // A program that was killed may have punched this card without syncing it.
  hardware.sync_card(saved.slot())
  Machine {
    ledger: saved.ledger,
    saved,
    blocks_until_checkpoint: checkpoint_interval(saved.ledger.job),
  }
}

fn checkpoint_interval(job: Job) -> Int { max(job.blocks() / checkpoints_per_pass, 1) }

fn Machine.is_saved(self) -> Bool { @saved is some(saved) and saved.ledger == @ledger }

pub fn Machine.is_finished(self) -> Bool { @ledger.stage is :finished and @is_saved() }

// The goblins that have been read from this drive, and are waiting to be merged.
pub fn Machine.waiting(self, drive: Drive) -> [Goblin] {
  if @buffers[drive] is some(buffer) { buffer.goblins[@ledger.reels[drive].taken..] } else { [] }
}

pub fn Machine.goblins_held(self) -> Int {
  @pending.size + [0, 1, 2, 3].sum(drive => @waiting(drive).size)
}

// After a failure, drop the machine.
pub fn Machine.step(edit self) -> Event {
  require not @is_finished()

  // Nothing that the latest checkpoint relies on is overwritten, and nor is its own card.
  claim before Hardware.write_block(drive, index, _) { spares_blocks(drive, index, old @saved) }
  claim before Hardware.punch_card(slot, _, _) { is_spare(slot, old @saved) }
  claim before Hardware.wipe_card(slot) { is_spare(slot, old @saved) }

  // A checkpoint isn't begun until the tapes are synced, and isn't relied on until it's synced too.
  claim before Hardware.punch_card(_, at, _) { at > 0 or Hardware.sync_tapes returned :ok(:synced) }
  claim @saved
    == if Hardware.sync_card returned :ok(:synced) { old @half_punched } else { old @saved }

  if @half_punched is not none { return @finish_checkpoint() }

  // The ledger accounts for every goblin only while none is pending.
  if @pending.is_empty() {
    if @blocks_until_checkpoint <= 0 { return @begin_checkpoint() }
    if @ledger.is_stage_over() {
      // There's a checkpoint on each side of this, so by the time the emptied tape is written
      // again, neither card relies on it.
      if not @is_saved() { return @begin_checkpoint() }
      @ledger.advance()
      @blocks_until_checkpoint = 0
      return :advanced
    }
  }

  match @ledger.stage {
    :counting => @count_step()
    :dealing => @deal_step()
    :merging => @merge_step()
    :finished => panic("a finished sort has no work left")
  }
}

// A card is punched in two steps, so that the power can fail halfway.
fn Machine.begin_checkpoint(edit self) -> Event {
  hardware.sync_tapes()
  next = checkpoint.following(@saved, @ledger)
  card = next.card()
  Hardware.punch_card(next.slot(), 0, card[..card.size / 2])
  @half_punched = next
  :began_checkpoint
}

fn Machine.finish_checkpoint(edit self) -> Event {
  next = @half_punched else panic("a checkpoint has been begun")
  card = next.card()
  Hardware.punch_card(next.slot(), card.size / 2, card[card.size / 2..])
  hardware.sync_card(next.slot()) catch e {
    // The card would read back as whole, though the disk may never have it, so wipe it. If that
    // fails too, the first failure is still the one to report.
    Hardware.wipe_card(next.slot()) catch _ {}
    fail e
  }

  @saved = next
  @half_punched = none
  @blocks_until_checkpoint = checkpoint_interval(@ledger.job)
  :saved_checkpoint
}

// Writes the next block of the census.
fn Machine.count_step(edit self) -> Event {
  proved require @half_punched is none

  job = @ledger.job
  counted = @ledger.reels[census_drive].end * job.capacity()
  for number in counted + 1..=min(counted + job.capacity(), job.goblins) {
    @pending.push(goblin.made_up(job.seed, u64(number)))
  }

  @write_pending(census_drive, ends_run: false)
}

// Fills working memory from the census, sorts it, and writes it out as a run.
fn Machine.deal_step(edit self) -> Event {
  proved require @half_punched is none

  if @dealing_to is some(drive) {
    ends_run = @pending.size <= @ledger.job.capacity()
    if ends_run { @dealing_to = none }
    return @write_pending(drive, ends_run)
  }

  census = @ledger.reels[census_drive]
  if @pending.size < @ledger.job.memory and not census.is_spent() {
    @pending.extend(tape.read(@ledger, census_drive, census.start).goblins)
    @ledger.reels[census_drive].start += 1
    return :read(census_drive, census.start)
  }

  @pending.sort_with((one, other) => one.precedes(other))
  @dealing_to = @ledger.tally.deal()
  :sorted_run
}

// Does the first of these that's needed: write a block, begin a run, read a block, or merge.
fn Machine.merge_step(edit self) -> Event {
  proved require @half_punched is none

  is_mid_run = @ledger.is_mid_run()
  if @pending.size == @ledger.job.capacity() or (@pending.size > 0 and not is_mid_run) {
    return @write_pending(@ledger.tally.output_drive, ends_run: not is_mid_run)
  }

  if not is_mid_run {
    @ledger.begin_run()
    if not @ledger.is_mid_run() { return :merged_dummies }
  }

  for drive in 0..4 {
    reel = @ledger.reels[drive]
    if reel.is_in_run and @buffers[drive] is none {
      @buffers[drive] = tape.read(@ledger, drive, reel.start)
      return :read(drive, reel.start)
    }
  }

  @merge_waiting()
  :merged
}

fn Machine.merge_waiting(edit self) {
  proved require @half_punched is none

  drives = @ledger.tally.input_drives()
  var output = replace(edit @pending, [])
  taken = merge.merge_buffers(
    @waiting(drives[0]),
    @waiting(drives[1]),
    @waiting(drives[2]),
    @ledger.job.capacity(),
    edit output,
  )
  @pending = output

  for rank, drive in drives {
    edit reel = @ledger.reels[drive]
    reel.taken += taken[rank]
    if @buffers[drive] is some(buffer) and reel.taken == buffer.goblins.size {
      reel.pass_block(buffer.ends_run)
      @buffers[drive] = none
    }
  }
}

// Writes up to a block of the pending goblins.
fn Machine.write_pending(edit self, drive: Drive, ends_run: Bool) -> Event {
  proved require @half_punched is none

  count = min(@pending.size, @ledger.job.capacity())
  index = tape.append(edit @ledger, drive, @pending[..count], ends_run)
  event = Event.wrote(drive, index, @pending[0])
  @pending.remove_range(0, count)
  @blocks_until_checkpoint -= 1
  event
}
