// What the room tells its operator. Each report is one line.
import ./any_goblin { AnyGoblin }
import ./checkpoint { CardState }
import ./ledger { Job, Ledger, census_drive }
import ./machine { Machine }
import ./own_goblin { field, number }
import ./polyphase { letter }

fn goblins(count: Int) -> Text { count.with_noun("goblin", "goblins") }

pub fn powered_up(machine: Machine, cards: [CardState]) -> Text {
  rejection = if cards.has(:torn) { "a torn checkpoint is rejected; " } else { "" }
  if machine.saved is some(saved) {
    return "Power on: {rejection}resuming from checkpoint {saved.serial}."
  }

  if cards.has(:torn) { return "Power on: {rejection}starting from the beginning." }
  job = machine.ledger.job
  memory = job.memory.with_commas()
  "Power on: {goblins(job.goblins)} to sort, with room in memory for {memory}."
}

pub fn power_cut(lost: Machine) -> Text {
  if lost.half_punched is some(torn) {
    return "Power cut, halfway through checkpoint {torn.serial}!"
  }

  "Power cut! Working memory is wiped, with {goblins(lost.goblins_held())} in it."
}

// Describes a stage or a phase that has just begun.
pub fn stage(ledger: Ledger) -> Text {
  tally = ledger.tally
  match ledger.stage {
    :counting | :dealing | :finished => "{activity(ledger)}."
    :merging => {
      runs = tally.inputs.map(pile => "{pile.total()}").join(" + ")
      dummies = tally.inputs.sum(pile => pile.dummies)
      padding = if dummies > 0 { ", {dummies} dummy" } else { "" }
      "{activity(ledger)} ({runs} runs{padding})."
    }
  }
}

pub fn activity(ledger: Ledger) -> Text {
  tally = ledger.tally
  match ledger.stage {
    :counting => "Taking the census onto {letter(census_drive)}"
    :dealing => "Dealing sorted runs onto A, B and C"
    :merging => {
      [a, b, c] = tally.input_drives()
      phases = ledger.phase + tally.level - 1
      inputs = "{letter(a)}, {letter(b)} and {letter(c)}"
      "Phase {ledger.phase} of {phases}: merging {inputs} onto {letter(tally.output_drive)}"
    }
    :finished => "The sorted census is on {letter(ledger.final_drive())}"
  }
}

pub fn roll_called(job: Job) -> Text {
  "Roll call: {goblins(job.goblins)}, in order, and each exactly once."
}

pub fn census_saved(job: Job) -> Text { "Saved {goblins(job.goblins)}." }

pub fn portrait(shown: AnyGoblin) -> Text {
  match shown {
    :made_up(packed) => {
      one = packed.goblin()
      describe(one.name(), one.clan.title, one.trade.title, one.age, one.teeth)
    }
    :own(_, line) => {
      (clan, trade) = (field(line, :clan).utf8_lossy(), field(line, :trade).utf8_lossy())
      describe(shown.name(), clan, trade, number(line, :age), number(line, :teeth))
    }
  }
}

fn describe(name: Str, clan: Str, trade: Str, age: Int, teeth: Int) -> Text {
  "{name} of {clan}, {trade}, aged {age}, with {teeth.with_noun("tooth", "teeth")}."
}

pub const left_early =
  "The power is off. Run the same command to resume from the latest checkpoint."
