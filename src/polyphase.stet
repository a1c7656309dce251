// The arithmetic of a polyphase merge on four tapes: where each run is dealt, and how many runs are
// on each tape afterwards. It follows Knuth's Algorithm 5.4.2D, and never sees a goblin.
import bytes { Bytes }

pub type Drive = Int where 0 <= it < 4

pub fn letter(drive: Drive) -> Str { ["A", "B", "C", "D"][drive] }

// A rank is an input's place among the three, from the most runs to the fewest.
pub type Rank = Int where 0 <= it < 3

// The last level has more runs than fit in a Size, so no census needs another.
const level_count = 65

type Level = Int where 0 <= it < level_count

// The runs on one tape. Dummies take up no tape, and count as being in front of the real runs.
pub data Pile { real: Size = 0, dummies: Size = 0 }

pub fn Pile.total(self) -> Int { @real + @dummies }

// `level` is the number of merge phases that are left. At level 0, the only run is in `inputs[0]`.
pub type Tally {
  pub readonly level: Level,
  pub readonly inputs: [Pile; 3],
  pub readonly output: Pile,
  pub readonly output_drive: Drive,
}
  // Counting those that this phase has merged, the inputs' runs are in perfect proportions.
  claim @inputs[0].real + @inputs[0].dummies + merged(@output) == perfect[@level].0
  claim @inputs[1].real + @inputs[1].dummies + merged(@output) == perfect[@level].1
  claim @inputs[2].real + @inputs[2].dummies + merged(@output) == perfect[@level].2

pub Tally is Bytes

spec fn merged(output: Pile) -> Int { output.real + output.dummies }

// The generalised Fibonacci proportions: (1, 0, 0), (1, 1, 1), (2, 2, 1), (4, 3, 2), (7, 6, 4)…
const perfect = perfect_proportions()

fn perfect_proportions() -> [(Int, Int, Int); level_count] {
  var levels = [(1, 0, 0); level_count]
  for level in 1..level_count {
    (most, middle, fewest) = levels[level - 1]
    levels[level] = (most + middle, most + fewest, most)
  }

  levels
}

// Runs are dealt onto drives A, B and C. Drive D has the census, and takes the first merge.
pub fn Tally.new() -> Tally {
  Tally {
    level: 0,
    inputs: [Pile { dummies: 1 }, Pile {}, Pile {}],
    output: Pile {},
    output_drive: 3,
  }
}

pub fn Tally.input_drive(self, rank: Rank) -> Drive {
  claim result != @output_drive

  (@output_drive + 1 + rank) % 4
}

pub fn Tally.input_drives(self) -> [Drive; 3] {
  [@input_drive(0), @input_drive(1), @input_drive(2)]
}

// Returns none for the output.
pub fn Tally.rank_of(self, drive: Drive) -> Rank? {
  claim if result is some(rank) { @input_drive(rank) == drive } else { drive == @output_drive }

  Rank.of((drive + 3 - @output_drive) % 4)
}

pub fn Tally.pile_on(self, drive: Drive) -> Pile {
  if drive == @output_drive { @output } else { @inputs[(drive + 3 - @output_drive) % 4] }
}

spec fn real_runs(tally: Tally) -> Int {
  tally.inputs[0].real + tally.inputs[1].real + tally.inputs[2].real + tally.output.real
}

// Counts one more real run in place of a dummy, and returns the drive that it has to go on. Taking
// from the tape with the most dummies spreads the rest evenly, so that they tend to merge for free.
pub fn Tally.deal(edit self) -> Drive {
  require @output.total() == 0
  claim real_runs(self) == real_runs(old self) + 1
  claim @pile_on(result).real == (old self).pile_on(result).real + 1

  if @inputs.all(pile => pile.dummies == 0) { @go_up_a_level() }

  var rank: Rank = 0
  if @inputs[1].dummies > @inputs[rank].dummies { rank = 1 }
  if @inputs[2].dummies > @inputs[rank].dummies { rank = 2 }
  @inputs[rank].dummies -= 1
  @inputs[rank].real += 1
  @input_drive(rank)
}

// Pads the tapes with dummies, up to the next perfect proportions.
fn Tally.go_up_a_level(edit self) {
  require @output.total() == 0

  (most, middle, fewest) = (@inputs[0].total(), @inputs[1].total(), @inputs[2].total())
  @inputs[0].dummies += middle
  @inputs[1].dummies += most + fewest - middle
  @inputs[2].dummies += most - fewest
  @level += 1
}

// Whether each input has a run left, so that this phase can go on.
pub fn Tally.can_merge(self) -> Bool {
  claim result == @inputs.all(pile => pile.total() > 0)

  @inputs[2].total() > 0
}

// Takes the next run from each input, and counts the run that they make. Returns which of the three
// are real. If none is, they make a dummy.
pub fn Tally.merge(edit self) -> [Bool; 3] {
  require @can_merge()
  claim every rank in 0..3 {
    @inputs[rank].real == (old @inputs)[rank].real - Int(result[rank])
  }

  claim @output.total() == (old @output).total() + 1
  claim @output.real == old @output.real + Int(result[0] or result[1] or result[2])

  is_real = [take_run(edit @inputs[0]), take_run(edit @inputs[1]), take_run(edit @inputs[2])]
  if is_real[0] or is_real[1] or is_real[2] { @output.real += 1 } else { @output.dummies += 1 }
  is_real
}

// Returns whether the run was real.
fn take_run(edit pile: Pile) -> Bool {
  is_real = pile.dummies == 0
  if is_real { pile.real -= 1 } else { pile.dummies -= 1 }
  is_real
}

// Makes the output an input, and the input that has emptied the output.
pub fn Tally.end_phase(edit self) {
  require @level > 0, not @can_merge()
  claim @level == old @level - 1

  // Every run stays on its drive, and the drive that's to be reused has none.
  claim every drive: Drive { @pile_on(drive) == (old self).pile_on(drive) }
  claim @output.total() == 0

  // The last phase leaves a single run.
  claim if @level == 0 { @inputs.map(pile => pile.total()) == [1, 0, 0] }

  self = Tally {
    level: @level - 1,
    inputs: [@output, @inputs[0], @inputs[1]],
    output: Pile {},
    output_drive: @input_drive(2),
  }
}
