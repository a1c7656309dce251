// A gremlin throws the switch at random moments, spread over the whole of a sort.
import random
import ./ledger { Job }
import ./machine { Event }

// `wait` is how many steps are left until the next cut, and `mean_gap` the usual number between
// cuts, not counting steps that are done again.
pub type Gremlin {
  cuts_left: Size,
  mean_gap: F64,
  wait: F64,
  steps_since_checkpoint: Size,
  rng: random.Rng,
}

pub fn Gremlin.new(job: Job, cuts: Size) -> Gremlin {
  var rng = random.new(job.seed)
  mean_gap = rough_step_count(job) / (F64(cuts) + 1.0)
  wait = 2.0 * mean_gap * rng.float()
  Gremlin { cuts_left: cuts, mean_gap, wait, steps_since_checkpoint: 0, rng }
}

// This errs on the low side, so that the sort seldom ends with cuts left over.
fn rough_step_count(job: Job) -> F64 {
  runs = job.goblins.ceil_div(job.memory)
  F64(job.blocks()) * F64(1 + 2 * u64(runs).bit_width())
}

// Call this after each step. Returns whether to cut the power.
pub fn Gremlin.strikes_after(edit self, event: Event) -> Bool {
  @steps_since_checkpoint = if event is :saved_checkpoint { 0 } else { @steps_since_checkpoint + 1 }
  @wait -= 1.0
  if @cuts_left == 0 or @wait > 0.0 { return false }

  @cuts_left -= 1
  @wait += F64(@steps_since_checkpoint) + 2.0 * @mean_gap * @rng.float()
  @steps_since_checkpoint = 0
  true
}
