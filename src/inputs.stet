// The three blocks of working memory that a merge reads from. This keeps track of which are held,
// and leaves their goblins to made_up_inputs or own_inputs.
import ./block { Header }
import ./ledger { Job, Ledger }
import ./made_up_inputs { MadeUpInputs }
import ./merge
import ./own_inputs { OwnInputs }
import ./polyphase { Rank }
import ./record { Record, all_in }
import ./tape

type Blocks = made_up(MadeUpInputs) | own(OwnInputs)

// An input has a header while the block at the start of its tape has goblins waiting to be merged.
pub type Inputs {
  pub readonly job: Job,
  pub readonly headers: [Header?; 3] = [none; 3],
  blocks: Blocks,
}
  claim @blocks.is_for(@job)
  claim every rank in 0..3 {
    if @headers[rank] is some(header) {
      0 < @blocks.count(rank) <= header.count <= @job.capacity()
    } else {
      @blocks.count(rank) == 0
    }
  }

spec fn Blocks.is_for(self, job: Job) -> Bool {
  match self {
    :made_up(inputs) => inputs.job == job
    :own(inputs) => job.own is not none and inputs.record_size == job.record_size()
  }
}

spec fn Blocks.count(self, rank: Rank) -> Int {
  match self {
    :made_up(inputs) => inputs.count(rank)
    :own(inputs) => inputs.count(rank)
  }
}

fn Blocks.is_empty(self, rank: Rank) -> Bool {
  match self {
    :made_up(inputs) => inputs.is_empty(rank)
    :own(inputs) => inputs.is_empty(rank)
  }
}

pub fn Inputs.new(job: Job) -> Inputs {
  claim result.job == job and result.headers == [none; 3]

  blocks: Blocks = match job.own {
    none => :made_up(MadeUpInputs.new(job))
    some(own) => :own(OwnInputs.new(job.record_size(), own.order))
  }

  Inputs { job, blocks }
}

// The made-up goblins that have been read from this input, and are waiting to be merged.
pub spec fn Inputs.goblins(self, rank: Rank) -> [Record] {
  if @blocks is :made_up(inputs) { inputs.goblins(rank) } else { [] }
}

pub spec fn Inputs.count(self, rank: Rank) -> Int { @blocks.count(rank) }

pub fn Inputs.waiting(self, rank: Rank) -> [u8] {
  match @blocks {
    :made_up(inputs) => inputs.waiting(rank)
    :own(inputs) => inputs.waiting(rank)
  }
}

// Reads the block at the start of an input's tape. After a power cut, some of it may be merged
// already.
pub fn Inputs.read(edit self, ledger: Ledger, rank: Rank) {
  proved require ledger.job == @job, @headers[rank] is none
  claim @job == old @job
  claim every other in 0..3 {
    (other == rank and succeeds)
      or (@headers[other] == (old @headers)[other]
        and @goblins(other) == (old self).goblins(other)
        and @count(other) == (old self).count(other))
  }

  // The goblins that wait are the block's own, from the first that hasn't been merged.
  claim if succeeds and @job.own is none {
    any tape.read(_, drive, index, bytes) returned header {
      reel = ledger.reels[ledger.tally.input_drive(rank)]
      drive == ledger.tally.input_drive(rank)
        and index == reel.start
        and @headers[rank] == header
        and all_in(header.records(bytes, @job.made_up_width()), @job.made_up_width())
            .slice(reel.taken, header.count)
          == @goblins(rank)
    }
  }

  claim if succeeds {
    @headers[rank] is some(header)
      and @count(rank) == header.count - ledger.reels[ledger.tally.input_drive(rank)].taken
  }

  @headers[rank] = match edit @blocks {
    :made_up(inputs) => inputs.read(ledger, rank)
    :own(inputs) => inputs.read(ledger, rank)
  }
}

// Merges until the output is a whole block, or an input needs its next one. Returns how many
// goblins it took from each.
pub fn Inputs.merge(edit self, edit output: List<u8>) -> [Size; 3] {
  spec width = (old @job).made_up_width()
  spec size = (old @job).record_size()
  spec was = [(old self).goblins(0), (old self).goblins(1), (old self).goblins(2)]
  claim @job == old @job

  // What the inputs lose, the output gains, in order.
  claim if @job.own is none {
    (old output).is_prefix_of(output)
      and merge.is_merge(was, result, all_in(output[(old output).size..], width))
  }

  claim if @job.own is none {
    every rank in 0..3 { @goblins(rank) == was[rank][result[rank]..] }
  }

  claim every rank in 0..3 { @count(rank) == (old self).count(rank) - result[rank] }

  // A block is given up just when it has been emptied.
  claim every rank in 0..3 {
    @headers[rank] == if @count(rank) == 0 { none } else { (old @headers)[rank] }
  }

  claim output.size == (old output).size + (result[0] + result[1] + result[2]) * size
  claim if (old output).size % size == 0 {
    output.size % size == 0 and output.size <= @job.capacity() * size
  }

  room = @job.capacity() - output.size / @job.record_size()
  taken = match edit @blocks {
    :made_up(inputs) => inputs.merge(room, edit output)
    :own(inputs) => inputs.merge(room, edit output)
  }

  for rank in 0..3 {
    if @blocks.is_empty(rank) { @headers[rank] = none }
  }

  taken
}
