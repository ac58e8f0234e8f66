// The command: reads the options and the arm's description, sweeps, and prints the report.
import cli
import cores
import io
import json
import ./arm
import ./kinematics { Kinematics }
import ./lattice { Count }
import ./options { Misuse, Options, TaskCount }
import ./picture { View }
import ./region_rules as rules
import ./regions { Region }
import ./report
import ./space { JointSpace }
import ./sweep

fn find_regions(space: JointSpace, task_count: TaskCount) -> List<Region> {
  claim if succeeds { rules.hold_just_the_singular_cells(result, space) }
  claim if succeeds { rules.describe_their_cells(result, space) }
  claim if succeeds { rules.are_joined_by_faces(result, space) }
  claim if succeeds { regions.are_in_order(result) }
  claim if succeeds {
    every region in result {
      rules.has_smallest_determinant(region, space)
        and rules.names_first_tie(region, region.named_cell(space.arm.resolution), space)
    }
  }

  regions.group(sweep.run(space, sweep.Settings { task_count }), space.grid.cells)
}

fn print_regions(space: JointSpace, found: [Region], view: View, is_brief: Bool, min_cells: Count) {
  proved require regions.are_in_order(found)

  // Each region that's large enough is described once, in order, under its number among them all.
  claim before report.region_summary(kinematics, grid, number, region) {
    number == report.region_summary.calls.size + 1
      and number <= found.size
      and identical(region, found[number - 1])
      and identical((kinematics, grid), (space.arm, space.grid))
  }

  claim if succeeds {
    every at, region in found {
      (at < report.region_summary.calls.size) == (region.cells.size >= min_cells)
    }
  }

  claim before report.list_cells(grid, region, _) {
    identical(grid, space.grid)
      and last report.region_summary(_, _, _, described) returned _
      and identical(region, described)
  }

  claim if succeeds {
    report.list_cells.calls.size == if is_brief { 0 } else { report.region_summary.calls.size }
  }

  claim before report.totals(counted) { identical(counted, found) }

  // The picture has all the regions, but may only number those that were described.
  claim before picture.draw(grid, drawn, numbered, _) {
    identical(grid, space.grid)
      and identical(drawn, found)
      and numbered == report.region_summary.calls.size
  }

  // The report says how many regions are left out, if any are.
  claim before report.left_out(count, limit) {
    count == found.count(region => region.cells.size < min_cells) and limit == min_cells
  }

  claim if succeeds {
    report.left_out.calls.size == if report.region_summary.calls.size < found.size { 1 } else { 0 }
  }

  // The largest regions come first, so those that are listed keep their numbers.
  listed_count = found.find_where(region => region.cells.size < min_cells) else found.size
  io.with_stdout(add => {
    add(report.totals(found))
    if listed_count < found.size { add(report.left_out(found.size - listed_count, min_cells)) }
    for at, region in found[..listed_count] {
      add(report.region_summary(space.arm, space.grid, at + 1, region))
      if not is_brief { report.list_cells(space.grid, region, add) }
    }

    add(picture.draw(space.grid, found, listed_count, view))
  })
}

fn run(given: Options) {
  // What's swept is the arm that was read, from limit to limit except where it's held, and what's
  // printed was found there. The kinematics are the whole arm's, whatever is held.
  claim before find_regions(space, _) {
    any arm.parse(_) returned robot {
      identical(
        space.arm,
        Kinematics(robot, if given.orientation { :moving_and_turning } else { :moving }),
      )
        and any Options.holds_for(asked, _) returned holds {
          identical(asked, given) and space.grid.has_limits_of(robot, holds)
        }
    }
  }

  claim before sweep.run(space, settings) {
    (given.threshold is none or given.threshold == space.threshold)
      and (given.tasks is none or given.tasks == settings.task_count)
  }

  claim before print_regions(space, found, _, _, min_cells) {
    min_cells == given.min_cells and any find_regions(swept, _) returned all {
      identical(swept, space) and identical(all[..], found)
    }
  }

  claim if succeeds { print_regions.calls.size == 1 }

  robot = arm.parse(io.read(given.arm.path()))
  motion = given.motion_for(robot)
  holds = given.holds_for(robot)
  grid = given.grid_for(robot, holds)
  threshold = given.threshold_for(robot, motion)
  view = given.view_for(robot, holds)

  // This comes first, so that whoever asked for a huge grid sees its size without waiting.
  io.with_stdout(add => add(report.heading(robot, motion, grid, threshold)))

  space = JointSpace { arm: Kinematics(robot, motion), grid, threshold }
  found = find_regions(space, given.tasks else cores.count())
  print_regions(space, found, view, given.brief, given.min_cells)
}

fn main() -> u8 {
  given = cli.read<Options>("sweep") catch e { return cli.report(e) }
  run(given) catch e {
    return match e {
      io.Error(reason) => io.report(2, "sweep: {reason}")
      json.Error(reason) => io.report(2, "sweep: {given.arm}: {reason}")
      Misuse(misuse) => io.report(2, "sweep: {misuse.message}")
      sweep.Interrupted(_) => io.report(1, "sweep: it was interrupted")
    }
  }

  0
}
