// Censuses of a user's own, and a plain sort of them that shares no code with the machine's.
import io
import random
import ./census_file { CensusFile }
import ./goblin
import ./ledger { Job, Ledger, Memory, OwnCensus }
import ./own_goblin { Column }
import ./tape

const texts = ["Snag", "Snagg", "Sna", "agg", "Élbow", "Zog the 2nd", "小鬼", "10", "9", " "]
const numbers = ["0", "00", "7", "007", "9", "10", "100", "999999999999999999"]

// These are full of ties, prefixes and leading zeros, and some lines are repeated.
pub fn awkward_lines(count: Size, seed: u64) -> List<Text> {
  var rng = random.new(seed), lines = List<Text>()
  for _ in 0..count {
    if rng.below(8) == 0 and rng.choice(lines) is some(twin) {
      lines.push(copy twin)
      continue
    }

    fields = [true, false, true, true, false, false, false].map(is_text => {
      if is_text { texts[rng.below(texts.size)] } else { numbers[rng.below(numbers.size)] }
    })

    lines.push(fields.join("\t"))
  }

  lines
}

pub fn file_of(lines: [Text]) -> Text { goblin.heading + lines.map(line => "{line}\n").join("") }

// Saves the lines as a file, and opens that with a buffer of a few lines.
pub fn census_of(lines: [Text]) -> CensusFile {
  io.save("census", file_of(lines), durable: false)
  census_file.open("census", piece_size: 64)
}

pub fn job_for(census: CensusFile, memory: Memory, order: Column) -> Job {
  own = OwnCensus { contents: census.contents, order }
  Job { goblins: census.goblins, memory, seed: 1, own }
}

pub fn final_lines(ledger: Ledger) -> List<Text> {
  drive = ledger.final_drive()
  var lines = List<Text>()
  for index in 0..ledger.reels[drive].end {
    for found in tape.read_goblins(ledger, drive, index) {
      :own(_, line) = found else panic("the census is the user's own")
      lines.push(line.utf8_lossy())
    }
  }

  lines
}

// The sort is stable, so goblins that tie stay as they were in the file.
pub fn plainly_sorted(lines: [Text], order: Column) -> List<Text> {
  lines.sorted_by(line => {
    fields = line.split('\t').map(field => copy field)
    (text, value) = match order {
      :name => (fields[0], 0)
      :number => ("", value_of(fields[1]))
      :clan => (fields[2], 0)
      :trade => (fields[3], 0)
      :age => ("", value_of(fields[4]))
      :teeth => ("", value_of(fields[5]))
      :shinies => ("", value_of(fields[6]))
    }

    (text, value, fields[0], value_of(fields[1]))
  })
}

fn value_of(digits: Str) -> Int { digits.to_int() else panic("it's a number") }
