// The three blocks of working memory that a merge reads from.
import ./block { Header }
import ./fast_merge { Span, margin }
import ./inspection
import ./ledger { Job, Ledger }
import ./polyphase { Rank }
import ./tape

// `bytes` has a slot for each input, in order of rank. An input has a header while its slot holds
// the block at the start of its tape.
pub type Inputs { bytes: Box<fast_merge.Memory>, pub readonly headers: [Header?; 3] = [none; 3] }

pub fn Inputs.new() -> Inputs { Inputs { bytes: Box.of([0; fast_merge.memory_size]) } }

fn slot_start(job: Job, rank: Rank) -> Size { margin + rank * (job.shape().size() + 2 * margin) }

pub fn Inputs.read(edit self, ledger: Ledger, rank: Rank) {
  drive = ledger.tally.input_drive(rank)
  edit slot = @bytes[slot_start(ledger.job, rank)..][..ledger.job.shape().size()]
  index = ledger.reels[drive].start
  header = tape.read(ledger, drive, index, edit slot)
  is_sound = inspection.fits_ledger(header, ledger, rank)
    and inspection.is_run(header.records(slot, ledger.job.width()), ledger.job.width())
  if not is_sound { fail tape.Damaged { drive, index } }
  @headers[rank] = header
}

fn Inputs.span(self, ledger: Ledger, rank: Rank) -> Span {
  start = slot_start(ledger.job, rank) + block.header_size
  header = @headers[rank] else return Span { start, count: 0 }
  taken = ledger.reels[ledger.tally.input_drive(rank)].taken
  Span { start: start + taken * ledger.job.width(), count: header.count - taken }
}

// The records that have been read from this input, and are waiting to be merged.
pub fn Inputs.waiting(self, ledger: Ledger, rank: Rank) -> [u8] {
  @span(ledger, rank).records(@bytes, ledger.job.width())
}

// Merges until the output is a whole block, or an input needs its next one.
pub fn Inputs.merge(edit self, edit ledger: Ledger, edit output: List<u8>) {
  width = ledger.job.width()
  spans = [@span(ledger, 0), @span(ledger, 1), @span(ledger, 2)]
  room = ledger.job.capacity() - output.size / width
  taken = fast_merge.merge_spans(edit @bytes, width, spans, room, edit output)
  for rank, drive in ledger.tally.input_drives() {
    edit reel = ledger.reels[drive]
    reel.taken += taken[rank]
    if @headers[rank] is some(header) and reel.taken == header.count {
      reel.pass_block(header.ends_run)
      @headers[rank] = none
    }
  }
}
