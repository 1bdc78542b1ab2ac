import ./codec
import ./fixtures { uneven_dome }
import ./plain_rounding
import ./sample

expect [0.0, 0.25, 0.099_999_9, 123_456.7].map(four_figures) == [0.0, 0.25, 0.099_99, 123_400.0]

test "within the same tolerance, the coder tilts triangles a third as much as plain rounding" {
  original = each(sample.fender(16), uneven_dome(24))
  tolerance = each(0.02, 0.17)
  decoded = codec.encode(original, tolerance).decoded
  rounded = plain_rounding.apply(original, tolerance)
  expect greatest_error(original, decoded) <= tolerance
  expect 0.8 * tolerance < greatest_error(original, rounded) <= tolerance

  smooth = tilt.mean(original, decoded) else panic("the mesh has an area")
  plain = tilt.mean(original, rounded) else panic("the mesh has an area")
  expect smooth < plain / 3.0
}
