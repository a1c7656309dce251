// Shows the room on the terminal, and passes it the keys and the time.
import screen_io { ScreenIo }
import terminal
import extra/term_ui as ui
import ./cards
import ./ledger { Job }
import ./output { Output }
import ./report
import ./room { Room }
import ./view

const frame_time = 33ms

pub data NeedsTerminal {}

pub NeedsTerminal is Shown {
  fn text(self) -> LogLine { "the animation needs a terminal, so try --no-animation" }
}

// Whatever failed while the room was on the screen, in the sort, its roll call or its save. It's
// held until the terminal has been put back.
pub data HeldFailure { message: LogLine }

pub HeldFailure is Shown {
  fn text(self) -> LogLine { @message }
}

pub fn sort(job: Job, power_cuts: Size, destination: Output?) {
  claim before room.enter(entered, _) { cards.keep_job(entered) returned _ }

  // This comes first, so that a room which can't be shown isn't given the job.
  if not (Terminal.is_terminal(:input) and Terminal.is_terminal(:output)) { fail NeedsTerminal {} }
  cards.keep_job(job)
  var visited = room.enter(job, power_cuts), held: HeldFailure? = none
  options = ui.Options { uses_mouse: false }
  (_, received) = terminal.full_screen(5s, screen => with ScreenIo = screen.io() {
    ui.run_without_undo(options, (edit provider) => with ui.View = edit provider {
      if held is none {
        operate(edit visited, destination) catch e {
          held = HeldFailure { message: "{e}" }
          ui.quit()
        }
      }

      ui.canvas((edit frame) => view.draw(visited, edit frame))
    })
  }) catch terminal.NoTerminal(_) {
    fail NeedsTerminal {}
  }

  // This takes effect when main returns.
  if received is some(signal) {
    Signals.exit_with_signal(signal)
    return
  }

  if held is some(failure) { fail failure }
  Console.print(if visited.is_roll_called { report.roll_called(job) } else { report.left_early })
  if visited.is_census_saved { Console.print(report.census_saved(job)) }
}

fn operate(edit visited: Room, destination: Output?) {
  if ui.is_pressed(:char(' ')) { visited.throw_switch() }
  if ui.is_pressed(:char('t')) { visited.toggle_tear() }
  if ui.is_pressed(:char('p')) { visited.toggle_pause() }
  if ui.is_pressed(:char('+')) or ui.is_pressed(:char('=')) { visited.speed_up() }
  if ui.is_pressed(:char('-')) { visited.slow_down() }
  if ui.is_pressed(:char('q')) { ui.quit() }
  if ui.every("frame", frame_time) { visited.run_for(frame_time) }
  if destination is some(file) { visited.save_if_due(file) }
}
