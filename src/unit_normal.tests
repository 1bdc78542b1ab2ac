fn printed(facing: Facing) -> Text? { UnitNormal.along(facing).map(normal => normal.text()) }

test "a normal has six decimals, with no trailing zeros, no exponent and no -0" {
  expect printed([1, -2, 2]) == "0.333333 -0.666667 0.666667"
  expect printed([-30, 0, 40]) == "-0.6 0 0.8"
  expect printed([-4, -6, -10_000_000]) == "0 -0.000001 -1"
  expect printed([100, 0, 10_000_000]) == "0.00001 0 1"
}

test "only a sum of exactly zero has no normal" {
  expect printed([0, 0, 0]) is none
  expect printed([0, -1, 0]) == "0 -1 0"
  expect printed([i128.max_value(), i128.min_value(), 1]) == "0.707107 -0.707107 0"
}

test "a length that's off by a last decimal isn't 1" {
  expect rounds_a_unit_vector(0.577_35, -0.577_35, 0.577_35)
  expect not rounds_a_unit_vector(0.577_351, -0.577_351, 0.577_351)
  expect not rounds_a_unit_vector(0, 0, 0.999_999)
  expect not rounds_a_unit_vector(0, 0, 0)
}

test "any sum but zero is scaled to length 1" (x: Int, y: Int, z: Int, scale: Int) {
  facing: Facing = [i128(x) * scale, i128(y) * scale, z]
  normal = UnitNormal.along(facing) else {
    expect facing == [0, 0, 0]
    return
  }

  length = F64(facing[0]).hypot(F64(facing[1])).hypot(F64(facing[2]))
  for axis, component in [normal.x, normal.y, normal.z] {
    expect F64(component).is_near(F64(facing[axis]) / length, 0.500_001e-6)
  }
}
