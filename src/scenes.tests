// Helpers for the tests that run the real main on a simulated machine.
import io
import system
import extra/tui
import server/scenarios { CommandResult, HostProcess, main_host }
import ./main

pub fn with_tool(scene: fn()) { scenarios.run(main.main, autostart: false, scene) }

pub fn printed(lines: Str) -> CommandResult { CommandResult { stdout: "{lines}\n" } }

pub fn refused(message: Str) -> CommandResult {
  CommandResult { exit_code: 1, stderr: "tape-room: {message}\n" }
}

// Each file's bytes, and what shows whether it has been written or made again.
pub data Snapshot { files: Map<Text, List<u8>>, stats: List<io.Stat?> }

pub fn snapshot() -> Snapshot {
  var files = Map<Text, List<u8>>()
  main_host().edit_disk(disk => files = disk.files)
  stats = main_host().run_function(() => {
    files.keys().map(name => io.stat(system.any_path(name)) catch _ { none })
  })

  Snapshot { files, stats }
}

pub fn screen(visit: HostProcess) -> Text {
  var pane = tui.Pane.new(80, 24, 0)
  _ = pane.push(visit.terminal_output().bytes)
  pane.frame(0).text()
}

// Types the keys, and waits for the screen to show the text.
pub fn press(visit: HostProcess, keys: Str, expected: Str) {
  visit.type_text(keys)
  for _ in 0..20 {
    scenarios.wait(500ms)
    if screen(visit).contains(expected) { return }
  }

  expect screen(visit).contains(expected)
}
