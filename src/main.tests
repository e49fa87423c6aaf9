// These tests run the real main on a simulated machine.
import server/scenarios { CommandResult, run_command }
import ./logs

fn with_tool(scene: fn()) { scenarios.run(main, autostart: false, scene) }

test "simulate prints the same drive for the same seed" with scenarios {
  with_tool(() => {
    expect run_command("simulate 300 --seed 5")
      == CommandResult { stdout: logs.drive(300, 5).utf8_lossy() }
    expect run_command("simulate many").exit_code == 2
  })
}
