// Where the machine gets the user's own goblins from, as it writes them on tape.
import io
import ./census_changes { Changed }
import ./census_file { CensusFile }
import ./own_record { OwnRecordSize }

pub port Source {
  // These do what CensusFile's methods of the same names do.
  records(first: Size, count: Size, size: OwnRecordSize) -> List<u8>
    fails io.Error | Changed | NeedsFile
    guarded claim if succeeds { result.size == count * size }

  confirm() fails io.Error | Changed | NeedsFile
}

pub data NeedsFile {}

pub NeedsFile is Shown {
  fn text(self) -> LogLine {
    "the census isn't all on tape yet, so resuming needs --census again"
  }
}

// The file that `--census` named, or none if that was left out.
pub shared type Given { pub file: CensusFile? }

default Source = Given { file: none }

pub Given is Source {
  fn records(edit self, first: Size, count: Size, size: OwnRecordSize) -> List<u8>
      fails io.Error | Changed | NeedsFile {
    edit file = @file else fail NeedsFile {}
    file.records(first, count, size)
  }

  fn confirm(edit self) fails io.Error | Changed | NeedsFile {
    edit file = @file else fail NeedsFile {}
    file.confirm()
  }
}
