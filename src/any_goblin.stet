// A goblin of either kind of census, taken out of its record to be shown.
import ./ledger { Job }
import ./own_goblin
import ./own_record
import ./record { Record }

pub type AnyGoblin = made_up(Record) | own(place: u64, line: List<u8>)

// Reads the record at this place among others.
pub inline fn load(job: Job, records: [u8], place: Int) -> AnyGoblin {
  if job.own is none {
    return :made_up(record.load(records, job.made_up_width(), place))
  }

  one = records.chunk(place, job.record_size())
  :own(own_record.place_in(one), copy own_record.line_in(one))
}

pub fn load_all(job: Job, records: [u8]) -> List<AnyGoblin> {
  List.filled_by(records.size / job.record_size(), place => load(job, records, place))
}

pub fn AnyGoblin.name(self) -> Text {
  match self {
    :made_up(one) => one.goblin().name()
    :own(_, line) => own_goblin.field(line, :name).utf8_lossy()
  }
}
