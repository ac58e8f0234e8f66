// These tests run the real main on a simulated machine.
import server/scenarios { CommandResult, run_command }

const planar: Str = embed "../examples/planar.json"
const elbow: Str = embed "../examples/elbow.json"

fn with_tool(scene: fn()) {
  files = [("planar.json", planar), ("elbow.json", elbow), ("bad.json", `{"joints":[]}`)]
  scenarios.run(main, autostart: false, files: files.map(x => (x.0, x.1.bytes)), scene)
}

fn refused(message: Str) -> CommandResult {
  CommandResult { exit_code: 2, stderr: "sweep: {message}\n" }
}

test "the examples are read" with scenarios {
  with_tool(() => {
    expect run_command("planar.json").stdout == "2 joints move the hand in 2 directions\n"
    expect run_command("elbow.json").stdout == "3 joints move the hand in 3 directions\n"
  })
}

test "a description that can't be used is refused" with scenarios {
  with_tool(() => {
    expect run_command("x") == refused(`"x": no such file or folder`)
    expect run_command("bad.json") == refused(`bad.json: "joints": must list 2 to 8 joints`)
  })
}
