// Runs the real main on a simulated machine, for the tests in command/.
import server/scenarios { CommandResult, run_command }
import ./descriptions { Description }

// The examples are on the machine just as they're written.
const examples = embed "../examples/"

// The slice of a UR5 in which its singular poses can be told apart.
pub const ur5_slice = "--step 22.5 --orientation --hold 1=0,2=-60,4=-90,6=0"

pub fn with_tool(scene: fn()) {
  scenarios.run(main, autostart: false, files: examples, scene)
}

pub fn run_on(description: Description, options: Str) -> CommandResult {
  scenarios.write_file("arm.json", description.json())
  run_command("arm.json {options}")
}

pub fn refused(message: Str) -> CommandResult {
  CommandResult { exit_code: 2, stderr: "sweep: {message}\n" }
}
