// These tests run the real main on a simulated machine.
import server/scenarios { CommandResult, run_command }

fn with_driver(files: [(Str, [u8])] = [], scene: fn()) {
  scenarios.run(main, autostart: false, files: files, scene)
}

test "the driver takes exactly one argument" with scenarios {
  with_driver(() => {
    expect run_command(each("", "db other"))
      == CommandResult { exit_code: 2, stderr: "usage: labels FOLDER\n" }
  })
}
