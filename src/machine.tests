import ./fakes { FakeHardware, final_tape, plainly_sorted }
import ./hardware { Hardware }

with Hardware = FakeHardware {}

fn Machine.goblins_held(self) -> Int {
  @pending.size + @buffers.sum(buffer => buffer?.goblins.size else 0)
}

fn run_to_end(edit machine: Machine) {
  while not machine.is_finished() {
    _ = machine.step()
    expect machine.goblins_held() <= machine.ledger.job.memory
  }
}

test "every small census is sorted, within working memory and reading in sequence" {
  job = Job { goblins: each(0..=130), memory: each(4, 12), seed: 1 }
  var machine = power_up(job)
  run_to_end(edit machine)
  expect final_tape(machine.ledger) == plainly_sorted(job)
}

test "a census with many namesakes is sorted" {
  job = Job { goblins: 5000, memory: 100, seed: 2 }
  var machine = power_up(job)
  run_to_end(edit machine)
  sorted = final_tape(machine.ledger)
  expect sorted == plainly_sorted(job)
  expect sorted.chunks_by(one => one.name()).size < 4900

  // The 50 runs are padded to 57, which takes six phases.
  expect machine.ledger.phase == 6
}

test "a damaged block stops the sort" {
  var machine = power_up(Job { goblins: 40, memory: 8, seed: 1 })
  while machine.ledger.stage is not :merging { _ = machine.step() }
  Hardware.tapes[1][2][20] ^= 1
  expect run_to_end(edit machine) fails tape.Damaged { drive: 1, index: 2 }
}
