import ./fixtures { peaked }

test "the least height is over the longest side, whichever that is" {
  [a, b, c] = peaked(3.0, 0.0)
  expect least_height(each([a, b, c], [b, c, a], [c, a, b])) == 3.0
  expect least_height(each([a, a, a], [a, b, b], peaked(0.0, 0.0))) == 0.0
}

test "a triangle with no area is in line, but one that's in line may have some" {
  triangles = [0.0, 1e-15, 1e-13].map(y => peaked(y, 0.0))
  expect triangles.map(has_no_area) == [true, false, false]
  expect triangles.map(is_in_line) == [true, true, false]
}
