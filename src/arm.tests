fn with_second_joint(fields: Str) -> Text {
  `{"joints":[{"length":1,"min":0,"max":90},{` + fields + `}]}`
}

fn refusal(description: Str) -> Text {
  _ = parse(description) catch e { return "{e}" }
  "accepted"
}

test "a joint's fields are read, and those that are left out are 0" {
  arm = parse(
    with_second_joint(
      `"length":0.5,"offset":-2,"twist":90,"angle_offset":0.25,"min":-10.5,"max":20`
    )
  )

  expect arm.joints == [
    Joint { length: 1.0, offset: 0.0, twist: 0, angle_offset: 0, min: 0, max: 90 },
    Joint { length: 0.5, offset: -2.0, twist: 90, angle_offset: 0.25, min: -10.5, max: 20 },
  ]
}

test "a mistake in a joint is refused, with its place" {
  expect refusal(with_second_joint(`"length":1,"min":5,"max":5`))
    == `"joints[1]": min must be below max`
  expect refusal(with_second_joint(`"length":1,"min":5`)) == `"joints[1].max": is needed`
  expect refusal(with_second_joint(`"length":1,"twsit":9,"min":0,"max":5`))
    == `"joints[1]": line 1: twsit isn't allowed here. Did you mean twist?`
  expect refusal(with_second_joint(`"length":1e10,"min":0,"max":5`))
    == `"joints[1].length": must be from -1e9 to 1e9`
  expect refusal(with_second_joint(`"length":1,"min":0,"max":1000001`))
    == `"joints[1].max": must be from -1000000 to 1000000 degrees`
  expect refusal(with_second_joint(`"length":1,"min":0,"max":0.1234567`))
    == `"joints[1].max": must have at most 6 digits after the point`
}

test "distances and angles are accepted up to their limits, on both sides of 0" {
  sign = each("", "-")
  fields = `"min":0,"max":5,"length":`
  expect refusal(with_second_joint(fields + sign + "1e9")) == "accepted"
  expect refusal(with_second_joint(fields + sign + "1000000001"))
    == `"joints[1].length": must be from -1e9 to 1e9`
  expect refusal(with_second_joint(fields + `1,"twist":` + sign + "1000000")) == "accepted"
  expect refusal(with_second_joint(fields + `1,"twist":` + sign + "1000000.000001"))
    == `"joints[1].twist": must be from -1000000 to 1000000 degrees`
}

test "an arm has 2 to 8 joints" {
  count = each(0..=9)
  joints = List<Text>.filled(count, `{"length":1,"min":0,"max":90}`).join(",")
  expect refusal(`{"joints":[` + joints + `]}`)
    == if 2 <= count <= 8 { "accepted" } else { `"joints": must list 2 to 8 joints` }
}

fn with_twists(twists: [Angle]) -> Arm {
  Arm { joints: twists.map(twist => Joint { length: 1.0, twist, min: 0, max: 90 }) }
}

test "an arm is planar if its axes are parallel" {
  expect with_twists([0, 0]).is_planar()
  expect with_twists([180, -180, 45]).is_planar()
  expect not with_twists([90, 0]).is_planar()
  expect not with_twists([0, 0.000001, 0]).is_planar()
}
