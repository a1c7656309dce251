// Where a sort has got to: its tape positions and run counts. This is what a checkpoint saves.
import ./block { Capacity, Label, RecordSize, Shape }
import ./census_file { Contents }
import ./own_goblin { Column }
import ./own_record
import ./polyphase { Drive, Tally }
import ./record { Width }

// How many goblins working memory holds. That's four blocks: a run while runs are being dealt, and
// then a block for each drive.
pub type Memory = Int
  where 4 <= it <= 4096 and it % 4 == 0, "must be a multiple of 4, from 4 to 4096"

// A census from the user's file, and the column that it's sorted by first.
pub data OwnCensus { contents: Contents, order: Column }

// The goblins are made up from `seed`, unless they're the user's own. Either way, the seed also
// decides when the gremlin strikes, and that's all that a file's job uses it for.
pub data Job { goblins: Size, memory: Memory, seed: u64, own: OwnCensus? = none }

pub fn Job.capacity(self) -> Capacity { @memory / 4 }

// How many bytes each goblin takes, on tape and in working memory, in either kind of census.
pub fn Job.record_size(self) -> RecordSize {
  if @own is some(own) { own_record.size_for(own.contents.longest_line) } else { @made_up_width() }
}

// The same number for made-up goblins, in the narrower type that their code needs. It means nothing
// for the user's own census.
pub fn Job.made_up_width(self) -> Width { record.width_for(@goblins) }

pub fn Job.shape(self) -> Shape { Shape { capacity: @capacity(), record_size: @record_size() } }

// How many blocks the whole census fills.
pub fn Job.blocks(self) -> Size { @goblins.ceil_div(@capacity()) }

pub const census_drive: Drive = 3

// The sort still needs the blocks from `start` up to `end`. It reads at `start`, and writes at
// `end`.
pub data Reel {
  pass: Size = 0,
  start: Size = 0,
  end: Size = 0,
  taken: Size = 0,          // how many goblins of the block at `start` have been merged
  is_in_run: Bool = false,  // whether the run that's being merged has more to come from this tape
  is_packed: Bool = false,  // false for a tape that the first release began
}

pub fn Reel.is_spent(self) -> Bool { @start >= @end }

pub fn Reel.has(self, index: Size) -> Bool { @start <= index < @end }

// Moves on from a block whose goblins have all been merged.
pub fn Reel.pass_block(edit self, ends_run: Bool) {
  @start += 1
  @taken = 0
  @is_in_run = not ends_run
}

pub type Stage = counting | dealing | merging | finished

// `phase` is the number of merge phases that have begun.
pub data Ledger { job: Job, stage: Stage, phase: Size, tally: Tally, reels: [Reel; 4] }

pub fn Ledger.new(job: Job) -> Ledger {
  Ledger {
    job,
    stage: :counting,
    phase: 0,
    tally: Tally.new(),
    reels: [Reel { is_packed: true }; 4],
  }
}

pub fn Ledger.label(self, drive: Drive, index: Size) -> Label {
  Label { drive, pass: @reels[drive].pass, index }
}

// Whether this stage or phase writes on the drive.
pub fn Ledger.is_output(self, drive: Drive) -> Bool {
  match @stage {
    :counting => drive == census_drive
    :dealing => drive != census_drive
    :merging => drive == @tally.output_drive
    :finished => false
  }
}

// The block that each tape has to be wound to, for the sort to carry on from here.
pub fn Ledger.heads(self) -> [Size; 4] {
  var heads: [Size; 4] = [0; 4]
  for drive, reel in @reels {
    heads[drive] = if @is_output(drive) { reel.end } else { reel.start }
  }

  heads
}

pub fn Ledger.is_mid_run(self) -> Bool { @reels.any(reel => reel.is_in_run) }

// Begins to merge the next run of each input. One whose run is a dummy has no part in it.
pub fn Ledger.begin_run(edit self) {
  is_real = @tally.merge()
  for rank in 0..3 { @reels[@tally.input_drive(rank)].is_in_run = is_real[rank] }
}

// The drive that has the sorted census, once the sort has finished.
pub fn Ledger.final_drive(self) -> Drive { @tally.input_drive(0) }

// Whether this stage, or this phase of the merge, has no more to read.
pub fn Ledger.is_stage_over(self) -> Bool {
  match @stage {
    :counting => @reels[census_drive].end == @job.blocks()
    :dealing => @reels[census_drive].is_spent()
    :merging => not @tally.can_merge() and not @is_mid_run()
    :finished => true
  }
}

// Whether some of the user's own census has still to be written on tape.
pub fn Ledger.needs_file(self) -> Bool {
  @job.own is not none and @stage is :counting and not @is_stage_over()
}

// Goes on to the next stage or phase. A new phase takes the emptied tape as its output.
pub fn Ledger.advance(edit self) {
  // It only gives up a tape that has been read to its end.
  claim every drive: Drive {
    @reels[drive] == (old @reels)[drive] or (old @reels)[drive].is_spent()
  }

  if @stage is :counting {
    @stage = :dealing
    return
  }

  if @stage is :merging { @tally.end_phase() }
  if @tally.level == 0 {
    @stage = :finished
    return
  }

  emptied = @tally.output_drive
  if not @reels[emptied].is_spent() { panic("a tape with no runs left has no blocks left") }
  @stage = :merging
  @phase += 1
  @reels[emptied] = Reel { pass: @phase, is_packed: true }
}
