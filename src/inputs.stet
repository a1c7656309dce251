// The three blocks of working memory that a merge reads from.
import ./block { Header }
import ./ledger { Job, Ledger }
import ./merge
import ./polyphase { Rank }
import ./record
import ./tape

// `bytes` has a slot for each input, in order of rank. An input has a header while its slot holds
// the block at the start of its tape.
pub type Inputs { bytes: List<u8>, pub readonly headers: [Header?; 3] = [none; 3] }

pub fn Inputs.new(job: Job) -> Inputs { Inputs { bytes: List.filled(3 * job.shape().size(), 0) } }

fn slot_start(job: Job, rank: Rank) -> Size { rank * job.shape().size() }

pub fn Inputs.read(edit self, ledger: Ledger, rank: Rank) {
  drive = ledger.tally.input_drive(rank)
  edit slot = @bytes[slot_start(ledger.job, rank)..][..ledger.job.shape().size()]
  @headers[rank] = tape.read(ledger, drive, ledger.reels[drive].start, edit slot)
}

// The records that have been read from this input, and are waiting to be merged.
pub fn Inputs.waiting(self, ledger: Ledger, rank: Rank) -> [u8] {
  header = @headers[rank] else return []
  taken = ledger.reels[ledger.tally.input_drive(rank)].taken
  width = ledger.job.width()
  header.records(@bytes[slot_start(ledger.job, rank)..], width)[taken * width..]
}

// Merges until the output is a whole block, or an input needs its next one.
pub fn Inputs.merge(edit self, edit ledger: Ledger, edit output: List<u8>) {
  width = ledger.job.width()
  var merged = List<record.Record>()
  taken = merge.merge_buffers(
    record.load_all(@waiting(ledger, 0), width),
    record.load_all(@waiting(ledger, 1), width),
    record.load_all(@waiting(ledger, 2), width),
    ledger.job.capacity() - output.size / width,
    edit merged,
  )
  output.extend(record.store_all(merged, width))

  for rank, drive in ledger.tally.input_drives() {
    edit reel = ledger.reels[drive]
    reel.taken += taken[rank]
    if @headers[rank] is some(header) and reel.taken == header.count {
      reel.pass_block(header.ends_run)
      @headers[rank] = none
    }
  }
}
