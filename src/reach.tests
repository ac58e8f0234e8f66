import vectors
import ./angles { Angle, Configuration, Degrees }
import ./calibration { TiltChoice }
import ./descriptions { Description, ur5 }
import ./kinematics { Kinematics }
import ./samples { Bearing, Span }

type TwistChoice = Int where 0 <= it < 8
const nominal_twists: [Angle; 8] = [0, 0, 180, -180, 360, 90, -30, 135]

data Calibrated {
  length: Span,
  offset: Span,
  twist: TwistChoice,
  tilt: TiltChoice?,
  toward: Bearing,
}

type CalibratedArm = List<Calibrated> where 2 <= it.size <= 8

fn hand_of(arm: Arm) -> vectors.Vec3<F64> {
  Kinematics(arm, :moving).hand(Configuration.of(arm.joints, _ => 40.0)).position
}

test "tilting parallel axes changes the reach only about as far as it can move the hand" (
  drawn: CalibratedArm,
) {
  joints = drawn.map(link => Joint {
    length: F64(link.length),
    offset: F64(link.offset),
    twist: nominal_twists[link.twist],
    min: 0,
    max: 90,
  })

  var tilted = copy joints, total_tilt = 0.0
  for at, link in drawn[..drawn.size - 1] {
    if nominal_twists[link.twist] % 180 != 0 { continue }
    tilt = calibration.slight_tilts[link.tilt else continue]
    calibration.tilt(edit tilted, at, tilt, link.toward)
    total_tilt += F64(tilt).abs().to_radians()
  }

  // The 1e-6 allows for rounding in offsets of 1e8.
  furthest = joints.sum(joint => joint.length.abs() + joint.offset.abs()) * total_tilt.tan() + 1e-6
  (nominal, calibrated) = (Arm { joints }, Arm { joints: tilted })
  expect (hand_of(calibrated) - hand_of(nominal)).length() <= furthest
  for motion in Motion.all {
    expect measure(calibrated, motion).is_near(measure(nominal, motion), furthest)
  }
}

// A SCARA on a tall column, which is parallel to its first axis.
const scara = Description(`
  {"joints": [
    {"length": 0.4, "offset": 20, "min": -90, "max": 90},
    {"length": 0.3, "twist": 180, "min": -90, "max": 90},
    {"length": 0.1, "offset": 0.2, "twist": 90, "min": -90, "max": 90},
    {"length": 0.1, "min": -90, "max": 90}
  ]}
  `)

test "a degree's tilt changes a real arm's reach by under 1%" {
  (description, at) = each((ur5, 1), (ur5, 2), (scara, 0), (scara, 1))
  nominal = description.arm()
  var joints = copy nominal.joints
  calibration.tilt(edit joints, at, 1, each(0, 45, 90, -90, 200))
  for motion in Motion.all {
    expect (measure(Arm { joints }, motion) / measure(nominal, motion)).is_near(1.0, 0.01)
  }
}

test "an offset along the first axis is left out even if the next axis is tilted" {
  var joints = scara.arm().joints
  calibration.tilt(edit joints, 0, 0.1, 90)
  var lowered = copy joints
  lowered[0].offset = 0.0
  for motion in Motion.all {
    expect measure(Arm { joints: lowered }, motion) == measure(Arm { joints }, motion)
  }
}

test "axes that are 30 degrees from parallel end a run" {
  base = Joint { length: 0.0, twist: 90, min: 0, max: 90 }
  link = Joint { length: 3.0, offset: 4.0, twist: each(30, -30, 150, 210, 330), min: 0, max: 90 }
  expect measure(Arm { joints: [base, link, Joint { ..link, offset: -4.0 }] }, :moving) == 10.0
}

test "the reach doesn't jump at any twist" {
  at = each(0..6)
  var joints = ur5.arm().joints
  for edit joint in joints { joint.offset = 0.3 }
  for motion in Motion.all {
    reaches = List.filled_by(3601, tenths => {
      joints[at].twist = Angle(Degrees(0.1) * tenths)
      measure(Arm { joints }, motion)
    })

    expect every n in 1..reaches.size { (reaches[n] / reaches[n - 1]).is_near(1.0, 0.005) }
  }
}
