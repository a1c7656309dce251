// What the room tells its operator. Each report is one line.
import arrays
import ./ledger { Job, Ledger, census_drive }
import ./machine { Machine }
import ./polyphase { letter }

fn counted(count: Int, noun: Str) -> Text { count.with_noun(noun, "{noun}s") }

pub fn powered_up(machine: Machine) -> Text {
  job = machine.ledger.job
  saved = machine.saved
    else return "Power on: {counted(job.goblins, "goblin")} to sort, with room in memory for {job.memory.with_commas()}."

  "Power on: resuming from checkpoint {saved.serial}."
}

// Describes a stage or a phase that has just begun.
pub fn stage(ledger: Ledger) -> Text {
  tally = ledger.tally
  match ledger.stage {
    :counting | :dealing | :finished => "{activity(ledger)}."
    :merging => {
      runs = tally.inputs.map(pile => "{pile.total()}").join(" + ")
      dummies = tally.inputs.sum(pile => pile.dummies)
      padding = if dummies > 0 { ", with {dummies.with_noun("dummy", "dummies")}" } else { "" }
      "{activity(ledger)} ({runs} runs{padding})."
    }
  }
}

pub fn activity(ledger: Ledger) -> Text {
  tally = ledger.tally
  match ledger.stage {
    :counting => "Taking the census onto {letter(census_drive)}"
    :dealing => "Dealing sorted runs onto A, B and C"
    :merging => {
      [a, b, c] = arrays.map(tally.input_drives(), drive => letter(drive))
      phases = ledger.phase + tally.level - 1
      "Phase {ledger.phase} of {phases}: merging {a}, {b} and {c} onto {letter(tally.output_drive)}"
    }
    :finished => "The sorted census is on {letter(ledger.final_drive())}"
  }
}

pub fn roll_called(job: Job) -> Text {
  "Roll call: {counted(job.goblins, "goblin")}, in order, and each exactly once."
}
