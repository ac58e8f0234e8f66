import ./arm { Joint }

test "a determinant's scale is the arm's reach, squared or cubed" {
  base = Joint { length: 0.0, offset: 100.0, twist: 90, min: 0, max: 90 }
  link = Joint { length: -3.0, offset: 4.0, min: 0, max: 90 }
  expect determinant_scale(Arm { joints: [link, link] }, :moving) == 36.0
  expect determinant_scale(Arm { joints: [base, link] }, :moving) == 25.0
  expect determinant_scale(Arm { joints: [base, link, link] }, :moving) == 1000.0

  // The last axis points the other way, so the two offsets cancel.
  expect determinant_scale(Arm { joints: [base, Joint { ..link, twist: 180 }, link] }, :moving)
    == 216.0
}

test "with turning, the reach ends at the last joint's axis" {
  base = Joint { length: 0.0, offset: 100.0, twist: 90, min: 0, max: 90 }
  link = Joint { length: -3.0, offset: 4.0, min: 0, max: 90 }
  bent = Joint { ..link, twist: 90 }
  expect determinant_scale(Arm { joints: [link, link, link] }, :moving_and_turning) == 36.0
  expect determinant_scale(
    Arm { joints: [base, bent, bent, bent, bent, link] },
    :moving_and_turning,
  ) == 20.0.powi(3)

  // The last three axes are parallel, so none of their offsets counts.
  expect determinant_scale(
    Arm { joints: [base, bent, bent, link, link, link] },
    :moving_and_turning,
  ) == 16.0.powi(3)
}
