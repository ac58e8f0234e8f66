import vectors
import ./kinematics { Kinematics }
import ./angles { Configuration, Degrees }
import ./descriptions { Description, ur5 }
import ./model { TiltChoice }

fn with_second_joint(fields: Str) -> Text {
  `{"joints":[{"length":1,"min":0,"max":90},{` + fields + `}]}`
}

fn refusal(description: Str) -> Text {
  _ = parse(description) catch e { return "{e}" }
  "accepted"
}

test "a joint's fields are read, and those that are left out are 0" {
  arm = parse(
    with_second_joint(
      `"length":0.5,"offset":-2,"twist":90,"angle_offset":0.25,"min":-10.5,"max":20`
    )
  )

  expect arm.joints == [
    Joint { length: 1.0, offset: 0.0, twist: 0, angle_offset: 0, min: 0, max: 90 },
    Joint { length: 0.5, offset: -2.0, twist: 90, angle_offset: 0.25, min: -10.5, max: 20 },
  ]
}

test "a mistake in a joint is refused, with its place" {
  expect refusal(with_second_joint(`"length":1,"min":5,"max":5`))
    == `"joints[1]": min must be below max`
  expect refusal(with_second_joint(`"length":1,"min":5`)) == `"joints[1].max": is needed`
  expect refusal(with_second_joint(`"length":1,"twsit":9,"min":0,"max":5`))
    == `"joints[1]": line 1: twsit isn't allowed here. Did you mean twist?`
  expect refusal(with_second_joint(`"length":1e10,"min":0,"max":5`))
    == `"joints[1].length": must be from -1e9 to 1e9`
  expect refusal(with_second_joint(`"length":1,"min":0,"max":1000001`))
    == `"joints[1].max": must be from -1000000 to 1000000 degrees`
  expect refusal(with_second_joint(`"length":1,"min":0,"max":0.1234567`))
    == `"joints[1].max": must have at most 6 digits after the point`
}

test "distances and angles are accepted up to their limits, on both sides of 0" {
  sign = each("", "-")
  fields = `"min":0,"max":5,"length":`
  expect refusal(with_second_joint(fields + sign + "1e9")) == "accepted"
  expect refusal(with_second_joint(fields + sign + "1000000001"))
    == `"joints[1].length": must be from -1e9 to 1e9`
  expect refusal(with_second_joint(fields + `1,"twist":` + sign + "1000000")) == "accepted"
  expect refusal(with_second_joint(fields + `1,"twist":` + sign + "1000000.000001"))
    == `"joints[1].twist": must be from -1000000 to 1000000 degrees`
}

test "an arm has 2 to 8 joints" {
  count = each(0..=9)
  joints = List<Text>.filled(count, `{"length":1,"min":0,"max":90}`).join(",")
  expect refusal(`{"joints":[` + joints + `]}`)
    == if 2 <= count <= 8 { "accepted" } else { `"joints": must list 2 to 8 joints` }
}

fn with_twists(twists: [Angle]) -> Arm {
  Arm { joints: twists.map(twist => Joint { length: 1.0, twist, min: 0, max: 90 }) }
}

test "an arm is planar if its axes are parallel" {
  expect with_twists([0, 0]).is_planar()
  expect with_twists([180, -180, 45]).is_planar()
  expect not with_twists([90, 0]).is_planar()
  expect not with_twists([0, 0.000001, 0]).is_planar()
}

test "a determinant's scale is the arm's reach, squared or cubed" {
  base = Joint { length: 0.0, offset: 100.0, twist: 90, min: 0, max: 90 }
  link = Joint { length: -3.0, offset: 4.0, min: 0, max: 90 }
  expect Arm { joints: [link, link] }.determinant_scale(:moving) == 36.0
  expect Arm { joints: [base, link] }.determinant_scale(:moving) == 25.0
  expect Arm { joints: [base, link, link] }.determinant_scale(:moving) == 1000.0

  // The last axis points the other way, so the two offsets cancel.
  expect Arm { joints: [base, Joint { ..link, twist: 180 }, link] }.determinant_scale(:moving)
    == 216.0
}

test "with turning, the reach ends at the last joint's axis" {
  base = Joint { length: 0.0, offset: 100.0, twist: 90, min: 0, max: 90 }
  link = Joint { length: -3.0, offset: 4.0, min: 0, max: 90 }
  bent = Joint { ..link, twist: 90 }
  expect Arm { joints: [link, link, link] }.determinant_scale(:moving_and_turning) == 36.0
  expect Arm { joints: [base, bent, bent, bent, bent, link] }.determinant_scale(:moving_and_turning)
    == 20.0.powi(3)

  // The last three axes are parallel, so none of their offsets counts.
  expect Arm { joints: [base, bent, bent, link, link, link] }.determinant_scale(:moving_and_turning)
    == 16.0.powi(3)
}

type Span = Int where -3 <= it <= 3
type Whole = Int where -180 <= it <= 180
type TwistChoice = Int where 0 <= it < 8
const nominal_twists: [Angle; 8] = [0, 0, 180, -180, 360, 90, -30, 135]

data Calibrated { length: Span, offset: Span, twist: TwistChoice, tilt: TiltChoice?, toward: Whole }
type CalibratedArm = List<Calibrated> where 2 <= it.size <= 8

fn hand_of(arm: Arm) -> vectors.Vec3<F64> {
  Kinematics(arm, :moving).hand(Configuration.of(arm.joints, _ => 40.0)).position
}

test "tilting parallel axes changes the reach only about as far as it can move the hand" (
  drawn: CalibratedArm,
) {
  joints = drawn.map(link => Joint {
    length: F64(link.length),
    offset: F64(link.offset),
    twist: nominal_twists[link.twist],
    min: 0,
    max: 90,
  })

  var tilted = copy joints, total_tilt = 0.0
  for at, link in drawn[..drawn.size - 1] {
    if nominal_twists[link.twist] % 180 != 0 { continue }
    tilt = model.slight_tilts[link.tilt else continue]
    model.tilt(edit tilted, at, tilt, link.toward)
    total_tilt += F64(tilt).abs().to_radians()
  }

  // The 1e-6 allows for rounding in offsets of 1e8.
  furthest = joints.sum(joint => joint.length.abs() + joint.offset.abs()) * total_tilt.tan() + 1e-6
  (nominal, calibrated) = (Arm { joints }, Arm { joints: tilted })
  expect (hand_of(calibrated) - hand_of(nominal)).length() <= furthest
  for motion in Motion.all {
    expect calibrated.reach(motion).is_near(nominal.reach(motion), furthest)
  }
}

// A SCARA on a tall column, which is parallel to its first axis.
const scara = Description(`
  {"joints": [
    {"length": 0.4, "offset": 20, "min": -90, "max": 90},
    {"length": 0.3, "twist": 180, "min": -90, "max": 90},
    {"length": 0.1, "offset": 0.2, "twist": 90, "min": -90, "max": 90},
    {"length": 0.1, "min": -90, "max": 90}
  ]}
  `)

test "a degree's tilt changes a real arm's reach by under 1%" {
  (description, at) = each((ur5, 1), (ur5, 2), (scara, 0), (scara, 1))
  nominal = description.arm()
  var joints = copy nominal.joints
  model.tilt(edit joints, at, 1, each(0, 45, 90, -90, 200))
  for motion in Motion.all {
    expect (Arm { joints }.reach(motion) / nominal.reach(motion)).is_near(1.0, 0.01)
  }
}

test "an offset along the first axis is left out even if the next axis is tilted" {
  var joints = scara.arm().joints
  model.tilt(edit joints, 0, 0.1, 90)
  var lowered = copy joints
  lowered[0].offset = 0.0
  for motion in Motion.all {
    expect Arm { joints: lowered }.reach(motion) == Arm { joints }.reach(motion)
  }
}

test "axes that are 30 degrees from parallel end a run" {
  base = Joint { length: 0.0, twist: 90, min: 0, max: 90 }
  link = Joint { length: 3.0, offset: 4.0, twist: each(30, -30, 150, 210, 330), min: 0, max: 90 }
  expect Arm { joints: [base, link, Joint { ..link, offset: -4.0 }] }.reach(:moving) == 10.0
}

test "the reach doesn't jump at any twist" {
  at = each(0..6)
  var joints = ur5.arm().joints
  for edit joint in joints { joint.offset = 0.3 }
  for motion in Motion.all {
    reaches = List.filled_by(3601, tenths => {
      joints[at].twist = Angle(Degrees(0.1) * tenths)
      Arm { joints }.reach(motion)
    })

    expect every n in 1..reaches.size { (reaches[n] / reaches[n - 1]).is_near(1.0, 0.005) }
  }
}
