// The command: reads the options and the arm's description, and prints the report.
import cli
import io
import ./arm

// Finds the poses at which a robot arm's hand loses a direction of motion.
data Options {
  arm: cli.File,  // the arm's description, in JSON
}

Options is cli.Cli { arm as "ARM" }

fn main() -> u8 {
  options = cli.read<Options>("sweep") catch e { return cli.report(e) }
  description = io.read(options.arm.path()) catch e { return io.report(2, "sweep: {e}") }
  robot = arm.parse(description) catch e { return io.report(2, "sweep: {options.arm}: {e}") }
  Console.print("{robot.joints.size} joints move the hand in {robot.direction_count()} directions")
  0
}
