// Sorts at full speed, with no animation.
import ./ledger { Job }
import ./machine
import ./report
import ./roll_call

pub fn sort(job: Job) {
  var running = machine.power_up(job)
  Console.print(report.powered_up(running))
  while not running.is_finished() {
    if running.step() is :advanced { Console.print(report.stage(running.ledger)) }
  }

  roll_call.read_final_tape(running.ledger, _ => {})
  Console.print(report.roll_called(job))
}
