// The sorting machine. A Machine is all that the room loses when the power is cut, so cutting it is
// just dropping one. It works in steps of at most one block, and may be dropped after any of them.
import ./any_census
import ./any_goblin { AnyGoblin }
import ./block { Header }
import ./cards
import ./checkpoint { Checkpoint, Slot }
import ./hardware { Hardware }
import ./inputs { Inputs }
import ./ledger { Job, Ledger, Reel, census_drive }
import ./polyphase { Drive, Rank }
import ./record { Record }
import ./runs
import ./source { Source }
import ./tape

// About how many checkpoints are saved while the whole census is written once.
const checkpoints_per_pass = 6

// What a step did.
pub type Event =
  | read(drive: Drive, index: Size)
  | wrote(drive: Drive, index: Size, first: AnyGoblin)
  | sorted_run
  | merged
  | merged_dummies
  | advanced
  | began_checkpoint
  | saved_checkpoint

// `saved` is the latest checkpoint, and `half_punched` the next while it's being written.
//
// `pending` has the records that are on their way to a tape: a run that's being dealt, or the next
// block of a merge. `dealing_to` is set once a run has been sorted.
pub type Machine {
  pub readonly ledger: Ledger,
  pub readonly saved: Checkpoint? = none,
  pub readonly half_punched: Checkpoint? = none,
  pending: List<u8> = [],
  pub readonly dealing_to: Drive? = none,
  inputs: Inputs,
  blocks_until_checkpoint: Int = 0,
}
  // A tape is only written at its end, which is past all that the latest checkpoint needs.
  claim if @saved is some(saved) {
    every drive: Drive {
      saved.ledger.reels[drive].is_spent()
        or saved.ledger.reels[drive].end <= @ledger.reels[drive].end
    }
  }

  // The sort stands still while a checkpoint is punched, on the card that isn't the latest.
  claim if @half_punched is some(next) { next.ledger == @ledger and is_spare(next.slot(), @saved) }

  // Working memory never holds more goblins than it has room for.
  claim @pending.size / @ledger.job.record_size() + blocks_held(@inputs) <= @ledger.job.memory

  // That's a run while runs are being dealt, and otherwise at most a block for each drive.
  claim @pending.size % @ledger.job.record_size() == 0
  claim @ledger.stage is :dealing
    or @pending.size <= @ledger.job.capacity() * @ledger.job.record_size()
  claim @inputs.job == @ledger.job
  claim every rank in 0..3 { is_in_step(@inputs, @ledger, rank) }

  // Each run that's dealt is in order. Until it's sorted, it's in the order of the census.
  claim if @ledger.stage is :dealing and @ledger.job.own is none {
    pending = record.all_in(@pending, @ledger.job.made_up_width())
    if @dealing_to is none { are_gathered(pending, @ledger) } else { record.is_rising(pending) }
  }

// Whether these goblins of the census have been read, and are in order of number.
spec fn are_gathered(goblins: [Record], ledger: Ledger) -> Bool {
  read = ledger.reels[census_drive].start * ledger.job.capacity()
  runs.numbers_rise(goblins) and every one in goblins { one.number <= read }
}

// How many goblins the inputs' blocks have, counting those that have been merged.
spec fn blocks_held(inputs: Inputs) -> Int {
  (inputs.headers[0]?.count else 0)
    + (inputs.headers[1]?.count else 0)
    + (inputs.headers[2]?.count else 0)
}

// The ledger says how much of an input's block has been merged, so a checkpoint can be saved in the
// middle of it.
spec fn is_in_step(inputs: Inputs, ledger: Ledger, rank: Rank) -> Bool {
  header = inputs.headers[rank] else return true
  reel = ledger.reels[ledger.tally.input_drive(rank)]
  ledger.stage is :merging and reel.is_in_run and reel.taken + inputs.count(rank) == header.count
}

// The next block that a drive will read.
spec fn Machine.head(self, drive: Drive) -> Int {
  is_held = @ledger.tally.rank_of(drive) is some(rank) and @inputs.headers[rank] is not none
  @ledger.reels[drive].start + Int(is_held)
}

spec fn is_spare(slot: Slot, latest: Checkpoint?) -> Bool {
  latest is not some(saved) or slot != saved.slot()
}

// A write destroys the block at `index`, and all that come after it.
spec fn spares_blocks(drive: Drive, index: Size, latest: Checkpoint?) -> Bool {
  saved = latest else return true
  reel = saved.ledger.reels[drive]
  every needed in reel.start..reel.end { needed < index }
}

pub data WrongCard { serial: Size }

pub WrongCard is Shown {
  fn text(self) -> LogLine { "checkpoint {@serial} belongs on the other card" }
}

// Resumes from the latest checkpoint, or begins `job` if there's none.
pub fn power_up(job: Job) -> Machine {
  // It takes up the newest whole card, once that has been synced, and changes nothing.
  claim if succeeds {
    cards.is_newest_read(result.saved) and result.half_punched is none
  }

  claim if succeeds and result.saved is some(saved) {
    result.ledger == saved.ledger and Hardware.sync_card(saved.slot()) returned :ok(:synced)
  }

  // The card that `step` will spare really has that checkpoint on it.
  claim if succeeds and result.saved is some(saved) {
    any Hardware.read_card(slot) returned card {
      slot == saved.slot() and checkpoint.from_card(card) == saved
    }
  }

  claim never uses Hardware except [Hardware.read_card, Hardware.is_blank, Hardware.sync_card]

  // It only starts afresh if every tape is blank.
  claim if succeeds and result.saved is none {
    result.ledger == Ledger.new(job)
      and every drive: Drive { Hardware.is_blank(drive) returned true }
  }

  saved = cards.latest_checkpoint()
    else return Machine { ledger: Ledger.new(job), inputs: Inputs.new(job) }

  if checkpoint.from_card(Hardware.read_card(saved.slot())) != saved {
    fail WrongCard { serial: saved.serial }
  }

  // A program that was killed may have punched this card without syncing it.
  hardware.sync_card(saved.slot())
  Machine {
    ledger: saved.ledger,
    saved,
    inputs: Inputs.new(saved.ledger.job),
    blocks_until_checkpoint: checkpoint_interval(saved.ledger.job),
  }
}

fn checkpoint_interval(job: Job) -> Int { max(job.blocks() / checkpoints_per_pass, 1) }

fn Machine.is_saved(self) -> Bool { @saved is some(saved) and saved.ledger == @ledger }

pub fn Machine.is_finished(self) -> Bool { @ledger.stage is :finished and @is_saved() }

pub fn Machine.pending_goblins(self) -> List<AnyGoblin> {
  any_goblin.load_all(@ledger.job, @pending)
}

// The goblins that have been read from this drive, and are waiting to be merged.
pub fn Machine.waiting(self, drive: Drive) -> List<AnyGoblin> {
  rank = @ledger.tally.rank_of(drive) else return []
  any_goblin.load_all(@ledger.job, @inputs.waiting(rank))
}

pub fn Machine.goblins_held(self) -> Int {
  (@pending.size + [0, 1, 2].sum(rank => @inputs.waiting(rank).size)) / @ledger.job.record_size()
}

// How many bytes of records fill a block.
fn Machine.blockful(self) -> Size { @ledger.job.capacity() * @ledger.job.record_size() }

// After a failure, drop the machine.
pub fn Machine.step(edit self) -> Event {
  require not @is_finished()

  // Nothing that the latest checkpoint relies on is overwritten, and nor is its own card.
  claim before Hardware.write_block(drive, index, _) { spares_blocks(drive, index, old @saved) }
  claim before Hardware.punch_card(slot, _, _) { is_spare(slot, old @saved) }
  claim before Hardware.wipe_card(slot) { is_spare(slot, old @saved) }

  // A checkpoint isn't begun until the tapes are synced, and isn't relied on until it's synced too.
  claim before Hardware.punch_card(_, at, _) { at > 0 or Hardware.sync_tapes returned :ok(:synced) }
  claim @saved
    == if Hardware.sync_card returned :ok(:synced) { old @half_punched } else { old @saved }

  // Nor is one begun while the user's file is being read, until that's known to be unchanged.
  claim before Hardware.sync_tapes {
    (old @ledger).job.own is none
      or (old @ledger).stage is not :counting
      or Source.confirm returned _
  }

  // Tapes are read in sequence. A head only moves on by reading the block that it's at, and only
  // goes back when a tape that has been read to its end is rewound to be written again.
  claim before Hardware.read_block(drive, index, _) {
    index == (old self).head(drive) and not Hardware.read_block called
  }

  claim if succeeds {
    every drive: Drive {
      @head(drive) == (old self).head(drive) + Int(result is :read(read, _) and read == drive)
        or (result is :advanced
          and (old @ledger).reels[drive].is_spent()
          and @ledger.reels[drive].end == 0
          and @head(drive) == 0)
    }
  }

  claim if succeeds {
    every Hardware.read_block(drive, index, _) returned _ { result == :read(drive, index) }
  }

  claim if succeeds and result is :read(drive, index) {
    Hardware.read_block(drive, index) returned true
  }

  if @half_punched is not none { return @finish_checkpoint() }

  // The ledger accounts for every goblin only while none is pending.
  if @pending.is_empty() {
    if @blocks_until_checkpoint <= 0 { return @begin_checkpoint() }
    if @ledger.is_stage_over() {
      // There's a checkpoint on each side of this, so by the time the emptied tape is written
      // again, neither card relies on it.
      if not @is_saved() { return @begin_checkpoint() }
      @ledger.advance()
      @blocks_until_checkpoint = 0
      return :advanced
    }
  }

  match @ledger.stage {
    :counting => @count_step()
    :dealing => @deal_step()
    :merging => @merge_step()
    :finished => panic("a finished sort has no work left")
  }
}

// A card is punched in two steps, so that the power can fail halfway.
fn Machine.begin_checkpoint(edit self) -> Event {
  if @ledger.stage is :counting { any_census.confirm(@ledger.job) }
  hardware.sync_tapes()
  next = checkpoint.following(@saved, @ledger)
  card = next.card()
  Hardware.punch_card(next.slot(), 0, card[..card.size / 2])
  @half_punched = next
  :began_checkpoint
}

fn Machine.finish_checkpoint(edit self) -> Event {
  next = @half_punched else panic("a checkpoint has been begun")
  card = next.card()
  Hardware.punch_card(next.slot(), card.size / 2, card[card.size / 2..])
  cards.sync_or_wipe(next.slot())
  @saved = next
  @half_punched = none
  @blocks_until_checkpoint = checkpoint_interval(@ledger.job)
  :saved_checkpoint
}

// Writes the next block of the census.
fn Machine.count_step(edit self) -> Event {
  proved require @half_punched is none, @ledger.stage is :counting

  any_census.fill_block(@ledger.job, @ledger.reels[census_drive].end, edit @pending)
  @write_pending(census_drive, ends_run: false)
}

// Fills working memory from the census, sorts it, and writes it out as a run.
fn Machine.deal_step(edit self) -> Event {
  proved require @half_punched is none, @ledger.stage is :dealing

  if @dealing_to is some(drive) {
    ends_run = @pending.size <= @blockful()
    event = @write_pending(drive, ends_run)
    if ends_run { @dealing_to = none }
    return event
  }

  unsorted = @ledger.reels[census_drive]
  size = @ledger.job.record_size()
  if @pending.size + @blockful() <= @ledger.job.memory * size and not unsorted.is_spent() {
    var bytes = List.filled(@ledger.job.shape().size(), u8(0))
    header = tape.read(@ledger, census_drive, unsorted.start, edit bytes)
    records = header.records(bytes, size)
    if not any_census.is_block(@ledger.job, unsorted.start, records) {
      fail tape.Damaged { drive: census_drive, index: unsorted.start }
    }

    proof any_census.records_join(@ledger.job, @pending, records)
    @pending.extend(records)
    @ledger.reels[census_drive].start += 1
    return :read(census_drive, unsorted.start)
  }

  @pending = any_census.sorted(@ledger.job, @pending)
  @dealing_to = @ledger.tally.deal()
  :sorted_run
}

// Does the first of these that's needed: write a block, begin a run, read a block, or merge.
fn Machine.merge_step(edit self) -> Event {
  proved require @half_punched is none, @ledger.stage is :merging
  claim if succeeds {
    every Hardware.read_block(drive, index, _) returned _ { result == :read(drive, index) }
  }

  claim if succeeds and result is :read(drive, index) {
    Hardware.read_block(drive, index) returned true
  }

  is_mid_run = @ledger.is_mid_run()
  if @pending.size == @blockful() or (@pending.size > 0 and not is_mid_run) {
    return @write_pending(@ledger.tally.output_drive, ends_run: not is_mid_run)
  }

  if not is_mid_run {
    @ledger.begin_run()
    if not @ledger.is_mid_run() { return :merged_dummies }
  }

  for drive in 0..4 {
    reel = @ledger.reels[drive]
    rank = @ledger.tally.rank_of(drive) else continue
    if reel.is_in_run and @inputs.headers[rank] is none {
      @inputs.read(@ledger, rank)
      return :read(drive, reel.start)
    }
  }

  @merge_inputs()
  :merged
}

fn Machine.merge_inputs(edit self) {
  proved require @half_punched is none, @ledger.stage is :merging
  claim every drive: Drive { @head(drive) == (old self).head(drive) }

  // A block is passed once it's been emptied, and its run goes on unless the block was its last.
  claim every rank in 0..3 {
    drive = @ledger.tally.input_drive(rank)
    reel = @ledger.reels[drive]
    if (old @inputs).headers[rank] is some(header) and @inputs.count(rank) == 0 {
      reel.taken == 0 and reel.is_in_run == not header.ends_run
    } else {
      reel.is_in_run == (old @ledger).reels[drive].is_in_run
    }
  }

  held = @inputs.headers
  taken = @inputs.merge(edit @pending)
  prove every rank in 0..3 { held[rank] is not none or taken[rank] == 0 }
  wind_on(edit @ledger.reels[@ledger.tally.input_drive(0)], taken[0], held[0], @inputs.headers[0])
  wind_on(edit @ledger.reels[@ledger.tally.input_drive(1)], taken[1], held[1], @inputs.headers[1])
  wind_on(edit @ledger.reels[@ledger.tally.input_drive(2)], taken[2], held[2], @inputs.headers[2])
}

// Counts the goblins that a merge took from a reel, and passes their block if it was given up.
fn wind_on(edit reel: Reel, taken: Size, was_held: Header?, held: Header?) {
  reel.taken += taken
  if was_held is some(header) and held is none { reel.pass_block(header.ends_run) }
}

// Writes up to a block of the pending goblins.
fn Machine.write_pending(edit self, drive: Drive, ends_run: Bool) -> Event {
  proved require @half_punched is none
  proved require @ledger.stage is not :dealing or @dealing_to is not none

  // The goblins that leave working memory are just those that are written.
  claim if succeeds {
    any tape.append(_, on, records, is_last) returned _ {
      on == drive and is_last == ends_run and old @pending == records + @pending
    }
  }

  size = min(@pending.size, @blockful())
  index = tape.append(edit @ledger, drive, @pending[..size], ends_run)
  event = Event.wrote(drive, index, any_goblin.load(@ledger.job, @pending, 0))
  proof any_census.records_join(@ledger.job, @pending[..size], @pending[size..])
  @pending.remove_range(0, size)
  @blocks_until_checkpoint -= 1
  event
}
