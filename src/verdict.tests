test "a magnitude that only equals the threshold doesn't mark a cell" {
  expect judge([2.0, 1.0], 1.0, 0.0) is none
  expect judge([-2.0, -1.0], 1.0, 0.0) is none
  expect judge([-3.0, -0.5], 1.0, 0.0)
    == Verdict { reason: :below_threshold, named_corner: 1, smallest: 0.5 }
}

test "a change of sign marks a cell, and the first of the corners that tie is named" {
  expect judge([3.0, -2.0, 2.0], 1.0, 0.0)
    == Verdict { reason: :changes_sign, named_corner: 1, smallest: 2.0 }
}

test "a change of sign is seen even if the determinants' product would round to 0" {
  expect judge([1e-200, -1e-200], 1e-300, 0.0)?.reason == :changes_sign
}

test "a zero has no sign, but is below every threshold" {
  expect judge([each(0.0, -0.0), 4.0], 1e-300, 0.0)?.reason == :below_threshold
}

test "rounding noise at a singular corner doesn't choose the reason" {
  expect judge([each(1e-17, -1e-17), 4.0], 1e-3, 0.0)?.reason == :below_threshold
}

test "a magnitude within the resolution of the threshold doesn't mark a cell, unless it's 0" {
  expect judge([2.0, 0.75], 1.0, 0.25) is none
  expect judge([2.0, 0.74], 1.0, 0.25)?.reason == :below_threshold
  expect judge([2.0, 0.0], 0.1, 0.25)?.reason == :below_threshold
}

test "a corner within the resolution of the smallest ties with it, and ties don't chain" {
  expect judge([3.0, -2.5, 2.0], 1.0, 0.5)
    == Verdict { reason: :changes_sign, named_corner: 1, smallest: 2.0 }
}
