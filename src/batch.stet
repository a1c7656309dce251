// Sorts at full speed, with no animation.
import ./gremlin { Gremlin }
import ./ledger { Job, Ledger }
import ./machine
import ./report
import ./roll_call

pub fn sort(job: Job, power_cuts: Size) {
  var gremlin = Gremlin.new(job, power_cuts)
  loop {
    if run_until_cut(job, edit gremlin) is some(finished) {
      roll_call.call(finished, is_listed: false)
      Console.print(report.roll_called(job))
      return
    }
  }
}

// Returns the last ledger, or none if the power was cut. The machine is gone either way.
fn run_until_cut(job: Job, edit gremlin: Gremlin) -> Ledger? {
  var running = machine.power_up(job)
  Console.print(report.powered_up(running, machine.cards()))
  while not running.is_finished() {
    event = running.step()
    if event is :advanced { Console.print(report.stage(running.ledger)) }
    if gremlin.strikes_after(event) {
      Console.print(report.power_cut(running))
      return none
    }
  }

  running.ledger
}
