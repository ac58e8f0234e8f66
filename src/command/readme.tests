// The examples in README.md run as they're shown.
import server/scenarios { run_command }
import ../main { ur5_slice, with_tool }

const readme: Str = embed "../../README.md"
const elbow_json: Str = embed "../../examples/elbow.json"

// Whether README.md has this text as a whole block of its own.
fn is_shown(text: Str) -> Bool {
  lines = text.trim_end().lines().map(line => if line.is_empty() { "" } else { "    {line}" })
  readme.contains("\n\n{lines.join("\n")}\n\n")
}

test "the first sweep has its description, its commands and its whole report" with scenarios {
  arguments = "elbow.json --step 360,40,45"
  expect is_shown(elbow_json) and is_shown("stet build\ntmp/main examples/{arguments}")
  with_tool(() => { expect is_shown(run_command(arguments).stdout) })
}

test "the six-axis arm has its command and its picture" with scenarios {
  arguments = "ur5.json {ur5_slice} --brief"
  expect is_shown("tmp/main examples/{arguments}")
  with_tool(() => {
    report = run_command(arguments).stdout
    picture = report.cut_text("\n\nJoint").1 else panic("every report has one")
    expect is_shown("Joint" + picture.cut_text(". clear").0)
  })
}
