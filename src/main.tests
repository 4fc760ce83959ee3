// These tests run the real main on a simulated machine.
import server/scenarios { CommandResult, run_command }

test "init makes an archive, and may be repeated" with scenarios {
  scenarios.run(main, autostart: false, () => {
    expect run_command("a init") == CommandResult {}
    expect run_command("a init") == CommandResult {}
    expect run_command("a").exit_code == 2
  })
}
