// The made-up goblins that wait to be merged. Their blocks are read straight into the memory that
// the fast merge works in.
import ./block { Header }
import ./fast_merge { Span, margin }
import ./inspection
import ./ledger { Job, Ledger }
import ./polyphase { Rank }
import ./record { Record }
import ./tape

// `bytes` has a slot for each input's block, in order of rank. An input's span has the records in
// its slot that are still to be merged.
pub type MadeUpInputs { pub readonly job: Job, bytes: Box<fast_merge.Memory>, spans: [Span; 3] }
  claim @job.own is none
  claim every rank in 0..3 { is_in_slot(@job, rank, @spans[rank]) }

  // So the merge is only ever given runs, whatever is on the tapes.
  claim every rank in 0..3 {
    record.is_run(@spans[rank].goblins(@bytes, @job.made_up_width()))
  }

spec fn is_in_slot(job: Job, rank: Rank, span: Span) -> Bool {
  first = slot_start(job, rank) + block.header_size
  first <= span.start
    and span.end(job.made_up_width()) <= first + job.capacity() * job.made_up_width()
}

pub fn MadeUpInputs.new(job: Job) -> MadeUpInputs {
  proved require job.own is none

  spans = [empty_span(job, 0), empty_span(job, 1), empty_span(job, 2)]
  MadeUpInputs { job, bytes: Box.of([0; fast_merge.memory_size]), spans }
}

fn slot_start(job: Job, rank: Rank) -> Size { margin + rank * (job.shape().size() + 2 * margin) }

fn empty_span(job: Job, rank: Rank) -> Span {
  Span { start: slot_start(job, rank) + block.header_size, count: 0 }
}

pub spec fn MadeUpInputs.goblins(self, rank: Rank) -> [Record] {
  @spans[rank].goblins(@bytes, @job.made_up_width())
}

pub spec fn MadeUpInputs.count(self, rank: Rank) -> Int { @spans[rank].count }

pub fn MadeUpInputs.is_empty(self, rank: Rank) -> Bool { @spans[rank].count == 0 }

pub fn MadeUpInputs.waiting(self, rank: Rank) -> [u8] {
  @spans[rank].records(@bytes, @job.made_up_width())
}

pub fn MadeUpInputs.read(edit self, ledger: Ledger, rank: Rank) -> Header {
  proved require ledger.job == @job, @count(rank) == 0

  drive = ledger.tally.input_drive(rank)
  (reel, width, start) = (ledger.reels[drive], @job.made_up_width(), slot_start(@job, rank))
  spec was = @bytes
  header = tape.read(
    ledger,
    drive,
    reel.start,
    edit @bytes[start..][..@job.shape().size()],
  ) catch e {
    proof others_are_intact(@job, rank, was, @bytes, @spans)
    fail e
  }

  proof others_are_intact(@job, rank, was, @bytes, @spans)
  whole = Span { start: start + block.header_size, count: header.count }
  is_sound = inspection.fits_ledger(header, ledger, rank)
    and inspection.is_run(whole.records(@bytes, width), width)
  if not is_sound { fail tape.Damaged { drive, index: reel.start } }
  prove whole.records(@bytes, width) == @bytes[whole.start..whole.end(width)]
  @spans[rank] = whole.without(reel.taken, width)
  proof fast_merge.the_rest_of(whole, @bytes, width, reel.taken)
  header
}

proof fn others_are_intact(
  job: Job,
  rank: Rank,
  was: fast_merge.Memory,
  now: fast_merge.Memory,
  spans: [Span; 3],
) {
  require every other in 0..3 { is_in_slot(job, other, spans[other]) }
  require job.own is none, spans[rank].count == 0
  require every at in 0..now.size {
    slot_start(job, rank) <= at < slot_start(job, rank) + job.shape().size() or now[at] == was[at]
  }

  claim every other in 0..3 {
    spans[other].goblins(now, job.made_up_width()) == spans[other].goblins(was, job.made_up_width())
  }
}

pub inline fn MadeUpInputs.merge(edit self, room: Size, edit output: List<u8>) -> [Size; 3] {
  spec was = [(old self).goblins(0), (old self).goblins(1), (old self).goblins(2)]

  width = @job.made_up_width()
  prove @job.capacity() * width <= 1024 * 14
  prove fast_merge.are_apart(width, @spans)
  taken = fast_merge.merge_spans(edit @bytes, width, @spans, room, edit output)
  prove every rank in 0..3 { @spans[rank].goblins(@bytes, width) == was[rank] }
  proof fast_merge.the_rest_of(@spans[0], @bytes, width, taken[0])
  proof fast_merge.the_rest_of(@spans[1], @bytes, width, taken[1])
  proof fast_merge.the_rest_of(@spans[2], @bytes, width, taken[2])
  @spans = [
    @spans[0].without(taken[0], width),
    @spans[1].without(taken[1], width),
    @spans[2].without(taken[2], width),
  ]

  taken
}
