// How the sweep is set: --step, --threshold and --tasks.
import server/scenarios { run_command }
import ../descriptions { flat, planar }
import ../main { refused, run_on, with_tool }

test "a grid that's too coarse may find nothing" with scenarios {
  with_tool(() => {
    expect run_on(flat, "-s 360").stdout.contains("Found no singular cells.\n")
  })
}

test "a list of steps may have spaces" with scenarios {
  with_tool(() => {
    expect run_command(`planar.json -s "90, 60"`) == run_command("planar.json -s 90,60")
  })
}

test "a step that can't be used is refused" with scenarios {
  with_tool(() => {
    for step in ["0", "-5", "x", "5,", "0.0000001", "1000001"] {
      expect run_command("planar.json --step={step}")
        == refused("--step takes degrees above 0 and up to 1000000, with at most 6 decimal places")
    }

    for steps in ["5,5", "5,5,5,5"] {
      expect run_command("elbow.json -s {steps}")
        == refused("--step takes one size, or one for each joint")
    }

    expect run_command("elbow.json -s 0.000001")
      == refused("that's too many cells to count, so use a larger --step")
  })
}

// At 30 and 150 degrees, the determinant's magnitude is 0.06.
test "the threshold marks cells in which the sign doesn't change" with scenarios {
  with_tool(() => {
    expect run_command("planar.json -s 90,60 -t 0.059").stdout.contains("Found 2 singular cells")
    expect run_command("planar.json -s 90,60 -t 0.061").stdout.contains("Found 10 singular cells")
  })
}

// This grid has two slices.
test "the report is the same for any number of tasks" with scenarios {
  with_tool(() => {
    alone = run_command("planar.json -s 1.5,2 --tasks 1")
    expect alone.stdout.contains("Sweeping 18,000 cells")
    expect alone.stdout.contains("Found 240 singular cells in 1 region")
    expect run_command("planar.json -s 1.5,2 --tasks 3") == alone
  })
}

test "a threshold or a number of tasks that's out of range is refused" with scenarios {
  with_tool(() => {
    for option in ["--threshold=0", "--threshold=-1", "--threshold=nan", "--tasks=0"] {
      result = run_command("planar.json -s 5 {option}")
      expect result.exit_code == 2 and result.stdout == ""
      expect result.stderr.contains(option.cut('=').0)
    }
  })
}
