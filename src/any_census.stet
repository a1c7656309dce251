// What differs between a made-up census and the user's own, until their runs have been dealt.
import ./census
import ./inspection
import ./ledger { Job }
import ./own_record
import ./record { all_in }
import ./runs
import ./source { Source }

// Fills `records` with the goblins of this block of the unsorted census.
pub fn fill_block(job: Job, index: Size, edit records: List<u8>) {
  counted = index * job.capacity()
  count = min(job.capacity(), job.goblins - counted)
  if job.own is none {
    records.clear()
    census.add_records(job.seed, u64(counted + 1), count, job.made_up_width(), edit records)
  } else {
    records = Source.records(counted, count, job.record_size())
  }
}

// Fails if the goblins so far came from a file that has changed. Made-up ones can't change.
pub fn confirm(job: Job) {
  if job.own is not none { Source.confirm() }
}

// Whether these records could be that block.
pub fn is_block(job: Job, index: Size, records: [u8]) -> Bool {
  if job.own is none {
    inspection.is_made_up_census_block(job, index, records)
  } else {
    inspection.is_own_census_block(job, index, records)
  }
}

// Sorts a memoryful into a run.
pub fn sorted(job: Job, records: [u8]) -> List<u8> {
  match job.own {
    none => runs.sorted_by_name(records, job.made_up_width())
    some(own) => own_record.sorted(records, job.record_size(), own.order)
  }
}

// Joining whole records joins the goblins that they stand for. Only made-up ones need this.
pub proof fn records_join(job: Job, first: [u8], second: [u8]) {
  require first.size % job.record_size() == 0

  spec width = job.made_up_width()
  claim if job.own is none {
    all_in(first + second, width) == all_in(first, width) + all_in(second, width)
  }

  if job.own is none { record.all_in_joined(first, second, width) }
}
