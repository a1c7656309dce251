// The three blocks of working memory that a merge reads from.
import ./block { Header }
import ./fast_merge { Span, margin }
import ./inspection
import ./ledger { Job, Ledger }
import ./merge
import ./own_goblin { Column }
import ./own_record
import ./polyphase { Rank }
import ./record { Record, all_in }
import ./tape

// `bytes` has a slot for each input, in order of rank. An input has a header while its slot holds
// the block at the start of its tape, and its span has the records that are still to be merged.
//
// The user's own goblins are too large for those slots. So their spans stay empty, and `own` has
// each input's records that are still to be merged.
pub type Inputs {
  pub readonly job: Job,
  bytes: Box<fast_merge.Memory>,
  spans: [Span; 3],
  own: [List<u8>; 3] = [[], [], []],
  pub readonly headers: [Header?; 3] = [none; 3],
}
  claim every rank in 0..3 {
    is_in_slot(@job, rank, @spans[rank], if @job.own is none { @headers[rank] } else { none })
  }

  claim if @job.own is not none {
    every rank in 0..3 { is_own_block(@job, @own[rank].size, @headers[rank]) }
  }

  // So the merge is only ever given runs, whatever is on the tapes.
  claim every rank in 0..3 {
    record.is_run(@spans[rank].goblins(@bytes, @job.made_up_width()))
  }

spec fn is_in_slot(job: Job, rank: Rank, span: Span, held: Header?) -> Bool {
  first = slot_start(job, rank) + block.header_size
  first <= span.start
    and span.end(job.made_up_width()) <= first + job.capacity() * job.made_up_width()
    and if held is some(header) {
      0 < span.count <= header.count <= job.capacity()
    } else {
      span.count == 0
    }
}

spec fn is_own_block(job: Job, size: Int, held: Header?) -> Bool {
  header = held else return size == 0
  size % job.record_size() == 0 and 0 < size / job.record_size() <= header.count <= job.capacity()
}

pub fn Inputs.new(job: Job) -> Inputs {
  claim result.job == job and result.headers == [none; 3]

  spans = [empty_span(job, 0), empty_span(job, 1), empty_span(job, 2)]
  Inputs { job, bytes: Box.of([0; fast_merge.memory_size]), spans }
}

fn slot_start(job: Job, rank: Rank) -> Size { margin + rank * (job.shape().size() + 2 * margin) }

fn empty_span(job: Job, rank: Rank) -> Span {
  Span { start: slot_start(job, rank) + block.header_size, count: 0 }
}

// The goblins that have been read from this input, and are waiting to be merged.
pub spec fn Inputs.goblins(self, rank: Rank) -> [Record] {
  @spans[rank].goblins(@bytes, @job.made_up_width())
}

pub spec fn Inputs.count(self, rank: Rank) -> Int {
  if @job.own is none { @spans[rank].count } else { @own[rank].size / @job.record_size() }
}

pub fn Inputs.waiting(self, rank: Rank) -> [u8] {
  if @job.own is none { @spans[rank].records(@bytes, @job.made_up_width()) } else { @own[rank] }
}

// Reads the block at the start of an input's tape. After a power cut, some of it may be merged
// already.
pub fn Inputs.read(edit self, ledger: Ledger, rank: Rank) {
  proved require ledger.job == @job, @headers[rank] is none
  claim @job == old @job
  claim every other in 0..3 {
    (other == rank and succeeds)
      or (@headers[other] == (old @headers)[other]
        and @goblins(other) == (old self).goblins(other)
        and @count(other) == (old self).count(other))
  }

  // The goblins that wait are the block's own, from the first that hasn't been merged.
  claim if succeeds and @job.own is none {
    any tape.read(_, drive, index, bytes) returned header {
      reel = ledger.reels[ledger.tally.input_drive(rank)]
      drive == ledger.tally.input_drive(rank)
        and index == reel.start
        and @headers[rank] == header
        and all_in(header.records(bytes, @job.made_up_width()), @job.made_up_width())
            .slice(reel.taken, header.count)
          == @goblins(rank)
    }
  }

  claim if succeeds {
    @headers[rank] is some(header)
      and @count(rank) == header.count - ledger.reels[ledger.tally.input_drive(rank)].taken
  }

  if @job.own is some(own) { return @read_own(ledger, rank, own.order) }
  (drive, width, start) =
    (ledger.tally.input_drive(rank), @job.made_up_width(), slot_start(@job, rank))
  reel = ledger.reels[drive]
  spec was = @bytes
  header = tape.read(
    ledger,
    drive,
    reel.start,
    edit @bytes[start..][..@job.shape().size()],
  ) catch e {
    proof others_are_intact(@job, rank, was, @bytes, @spans, @headers)
    fail e
  }

  proof others_are_intact(@job, rank, was, @bytes, @spans, @headers)
  whole = Span { start: start + block.header_size, count: header.count }
  is_sound = inspection.fits_ledger(header, ledger, rank)
    and inspection.is_run(whole.records(@bytes, width), width)
  if not is_sound { fail tape.Damaged { drive, index: reel.start } }
  prove whole.records(@bytes, width) == @bytes[whole.start..whole.end(width)]
  @spans[rank] = whole.without(reel.taken, width)
  proof fast_merge.the_rest_of(whole, @bytes, width, reel.taken)
  @headers[rank] = header
}

fn Inputs.read_own(edit self, ledger: Ledger, rank: Rank, order: Column) {
  proved require ledger.job == @job, @job.own is not none, @headers[rank] is none

  (drive, size) = (ledger.tally.input_drive(rank), @job.record_size())
  reel = ledger.reels[drive]
  var bytes = List.filled(@job.shape().size(), u8(0))
  header = tape.read(ledger, drive, reel.start, edit bytes)
  records = header.records(bytes, size)
  if not (inspection.fits_ledger(header, ledger, rank)
      and own_record.is_run(records, size, order)) {
    fail tape.Damaged { drive, index: reel.start }
  }

  proof own_record.whole_records(header.count - reel.taken, size)
  @own[rank].extend(records[reel.taken * size..])
  @headers[rank] = header
}

proof fn others_are_intact(
  job: Job,
  rank: Rank,
  was: fast_merge.Memory,
  now: fast_merge.Memory,
  spans: [Span; 3],
  headers: [Header?; 3],
) {
  require every other in 0..3 { is_in_slot(job, other, spans[other], headers[other]) }
  require job.own is none, headers[rank] is none
  require every at in 0..now.size {
    slot_start(job, rank) <= at < slot_start(job, rank) + job.shape().size() or now[at] == was[at]
  }

  claim every other in 0..3 {
    spans[other].goblins(now, job.made_up_width()) == spans[other].goblins(was, job.made_up_width())
  } by {
    prove job.capacity() * job.made_up_width() <= 1024 * 14
  }
}

// Merges until the output is a whole block, or an input needs its next one. Returns how many
// goblins it took from each.
pub fn Inputs.merge(edit self, edit output: List<u8>) -> [Size; 3] {
  spec width = (old @job).made_up_width()
  spec size = (old @job).record_size()
  spec was = [(old self).goblins(0), (old self).goblins(1), (old self).goblins(2)]
  claim @job == old @job

  // What the inputs lose, the output gains, in order.
  claim if @job.own is none {
    (old output).is_prefix_of(output)
      and merge.is_merge(was, result, all_in(output[(old output).size..], width))
  }

  claim if @job.own is none {
    every rank in 0..3 { @goblins(rank) == was[rank][result[rank]..] }
  }

  claim every rank in 0..3 { @count(rank) == (old self).count(rank) - result[rank] }

  // A block is given up just when it has been emptied.
  claim every rank in 0..3 {
    @headers[rank] == if @count(rank) == 0 { none } else { (old @headers)[rank] }
  }

  claim output.size == (old output).size + (result[0] + result[1] + result[2]) * size
  claim if (old output).size % size == 0 {
    output.size % size == 0 and output.size <= @job.capacity() * size
  }

  room = @job.capacity() - output.size / @job.record_size()
  if @job.own is some(own) { return @merge_own(own.order, room, edit output) }
  prove @job.capacity() * width <= 1024 * 14
  prove fast_merge.are_apart(width, @spans)
  taken = fast_merge.merge_spans(edit @bytes, @job.made_up_width(), @spans, room, edit output)
  prove every rank in 0..3 { @spans[rank].goblins(@bytes, width) == was[rank] }
  proof fast_merge.the_rest_of(@spans[0], @bytes, width, taken[0])
  proof fast_merge.the_rest_of(@spans[1], @bytes, width, taken[1])
  proof fast_merge.the_rest_of(@spans[2], @bytes, width, taken[2])
  for rank in 0..3 {
    invariant every other in 0..3 {
      if other < rank {
        @spans[other] == (old @spans)[other].without(taken[other], width)
          and @headers[other] == if @spans[other].count == 0 { none } else { (old @headers)[other] }
      } else {
        @spans[other] == (old @spans)[other] and @headers[other] == (old @headers)[other]
      }
    }

    @spans[rank] = @spans[rank].without(taken[rank], @job.made_up_width())
    if @spans[rank].count == 0 { @headers[rank] = none }
  }

  prove output.size <= (old output).size + room * width by { cases width }
  taken
}

fn Inputs.merge_own(edit self, order: Column, room: Size, edit output: List<u8>) -> [Size; 3] {
  spec each_size = (old @job).record_size()
  proved require @job.own is not none
  claim @job == old @job
  claim every rank in 0..3 {
    @count(rank) == (old self).count(rank) - result[rank]
      and @headers[rank] == if @count(rank) == 0 { none } else { (old @headers)[rank] }
  }

  claim output.size == (old output).size + (result[0] + result[1] + result[2]) * each_size
  claim result[0] + result[1] + result[2] <= room

  size = @job.record_size()
  taken = own_record.merge([@own[0], @own[1], @own[2]], size, order, room, edit output)
  give_up(taken[0], size, edit @own[0], edit @headers[0])
  give_up(taken[1], size, edit @own[1], edit @headers[1])
  give_up(taken[2], size, edit @own[2], edit @headers[2])
  taken
}

// Drops the records that have been merged, and their block's header if they were its last.
fn give_up(
  taken: Size,
  size: own_record.OwnRecordSize,
  edit records: List<u8>,
  edit held: Header?,
) {
  proved require records.size % size == 0, taken * size <= records.size
  claim records.size % size == 0 and records.size / size == (old records).size / size - taken
  claim (records.size == 0) == (records.size / size == 0)
  claim held == if records.size == 0 { none } else { old held }

  proof own_record.whole_records(records.size / size - taken, size)
  records.remove_range(0, taken * size)
  if records.is_empty() { held = none }
}
