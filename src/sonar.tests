test "a swath is twice the depth times the tangent of half the angle" {
  expect Sonar(90, 50_000).swath_width(1000) == 2000
  expect Sonar(120, 50_000).swath_width(1000) == 3464
  expect Sonar(60, 50_000).swath_width(1) == 1
}

test "a swath stops growing at the sonar's limit" {
  expect Sonar(90, 2001).swath_width(1000) == 2000
  expect Sonar(90, 2001).swath_width(1001) == 2001
  expect Sonar(179.99, 10_000_000).swath_width(2_000_000) == 10_000_000
}

test "dry ground has no swath" {
  expect Sonar(120, 50_000).swath_width(each(0, -1, -500)) == 0
}

test "the width follows the tangent" (angle: SwathAngle, depth: Depth, limit: Width) {
  tangent = (F64(angle.units) / 200.0).to_radians().tan()
  exact = min(2.0 * F64(max(depth, 0)) * tangent, F64(limit))
  width = F64(Sonar(angle, limit).swath_width(depth))

  // Rounding loses under a centimetre, and under a millionth of the depth.
  expect exact - 1.001 - F64(depth.abs()) / 1e6 <= width <= exact + 0.001
}
