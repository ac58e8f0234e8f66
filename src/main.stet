// The command: reads the options and the arm's description, sweeps, and prints the report.
import cli
import cores
import io
import json
import ./arm
import ./kinematics { Kinematics }
import ./options { Misuse, Options }
import ./picture
import ./regions
import ./report
import ./space { JointSpace }
import ./sweep

fn run(given: Options) {
  robot = arm.parse(io.read(given.arm.path()))
  grid = given.grid_for(robot)
  threshold = given.threshold_for(robot)
  view = given.view_for(robot)

  // This comes first, so that whoever asked for a huge grid sees its size without waiting.
  io.with_stdout(add => add(report.heading(robot, grid, threshold)))

  space = JointSpace { arm: Kinematics(robot), grid, threshold }
  map = sweep.run(space, sweep.Settings { task_count: given.tasks else cores.count() })
  found = regions.group(map, grid.cells)
  io.with_stdout(add => {
    add(report.totals(found))
    for at, region in found {
      add(report.region_summary(space.arm, grid, at + 1, region))
      if not given.brief { report.list_cells(grid, region, add) }
    }

    add(picture.draw(grid, found, view))
  })
}

fn main() -> u8 {
  given = cli.read<Options>("sweep") catch e { return cli.report(e) }
  run(given) catch e {
    return match e {
      io.Error(reason) => io.report(2, "sweep: {reason}")
      json.Error(reason) => io.report(2, "sweep: {given.arm}: {reason}")
      Misuse(misuse) => io.report(2, "sweep: {misuse.message}")
      sweep.Interrupted(_) => io.report(1, "sweep: it was interrupted")
    }
  }

  0
}
