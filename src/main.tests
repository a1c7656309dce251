// These tests run the real main on a simulated machine.
import server/scenarios { run_command }

fn with_tool(scene: fn()) { scenarios.run(main, autostart: false, scene) }

test "a census has a line for each goblin, and depends on its seed" with scenarios {
  with_tool(() => {
    census = run_command("census -n 3").stdout
    expect census.lines().map(line => line.split('\t').get(1) else "") == ["number", "1", "2", "3"]
    expect run_command("census -n 3").stdout == census
    expect run_command("census -n 3 --seed 2").stdout != census
  })
}
