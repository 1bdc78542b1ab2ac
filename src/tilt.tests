import vectors { vec3 }
import ./fixtures { loose_mesh, peaked, roof }
import ./plain_rounding
import ./sample

test "a tilt runs from 0 to 180 degrees, and a collapse counts as 90" {
  (now, degrees) = each(
    (peaked(5.0, 0.0), 0.0),
    (peaked(2.0, 2.0), 45.0),
    (peaked(-2.0, 2.0), 135.0),
    (peaked(-0.001, 0.0), 180.0),
    (peaked(0.0, 0.0), 90.0),
    ([vec3(1.0, 2.0, 3.0); 3], 90.0),
  )
  expect between(peaked(2.0, 0.0), now) == degrees
}

test "a triangle that plain rounding puts on a slanting line has collapsed" {
  spacing = 2.0 / F64(3).sqrt()
  start = vec3(F64(each(0..12)), F64(each(0, 7, 900)), 0.0)
  steps = [vec3(0.0, 0.0, 0.0), vec3(1.0, 2.3, 0.0), vec3(3.0, 6.0, 0.0)]
  original = Mesh { positions: steps.map(step => (start + step) * spacing), triangles: [[0, 1, 2]] }
  expect of_triangle(original, plain_rounding.apply(original, 1.0), [0, 1, 2]) == 90.0
}

test "the mean tilt is in degrees, and there's none if the original has no area" {
  expect mean(roof(1.0), roof(1.0)) == 0.0
  expect mean(roof(0.0), roof(1.0)) is some(degrees) and degrees.is_near(45.0, 1e-9)

  collapsed = sample.sheet(2, 2, (x, _) => vec3(x, 0.0, 0.0))
  expect mean(roof(0.0), collapsed) == 90.0
  expect mean(collapsed, roof(0.0)) is none
}

test "a triangle that's in line but has some area has collapsed, except for the mean" {
  (was, now) = (peaked(2.0, 0.0), peaked(1e-15, 0.0))
  expect between(was, now) == 90.0
  expect mean(loose_mesh([was]), loose_mesh([now])) == 0.0
}

test "a triangle is too thin only if it's under the line" {
  cases: List<(F64, MaxTilt?)> = [(0.000_1, none), (0.000_2, 30.0)]
  for (height, max_tilt) in cases {
    pair = loose_mesh([peaked(height, 0.0), peaked(0.999_99 * height, 0.0)])
    expect pair.triangles.map(own => is_too_thin(pair, own, thin_below(0.1, max_tilt)))
      == [false, true]
  }
}

test "the worst tilt leaves out thin triangles, and a tie goes to the earliest" {
  original = loose_mesh([0.5, 2.0, 2.0, 2.0].map(y => peaked(y, 0.0)))
  changed = loose_mesh([peaked(-0.5, 0.0), peaked(2.0, 1.999), peaked(2.0, 2.0), peaked(2.0, -2.0)])
  expect find_worst(original, changed, 0.1) == Worst { degrees: 180.0, at: 0 }
  expect find_worst(original, changed, 1.0) == Worst { degrees: 45.0, at: 2 }
  expect find_worst(original, original, 1.0) == Worst { degrees: 0.0, at: 1 }
  expect find_worst(original, changed, 3.0) is none
}

test "all of a plane's triangles tie when it's turned" {
  original = sample.sheet(7, 9, (x, y) => vec3(x, y, 0.3 * x))
  turned = sample.sheet(7, 9, (x, y) => vec3(x, y, 0.3 * x + 0.1 * y))
  expect find_worst(original, turned, 0.001)?.at == 0
}

test "the first triangle that's over the limit is found, unless it's too thin" {
  original = loose_mesh([0.001, 2.0, 2.0, 2.0].map(y => peaked(y, 0.0)))
  changed = loose_mesh([peaked(0.0, 0.0), peaked(2.0, 1.0), peaked(2.0, 2.0), peaked(2.0, 2.0)])
  expect find_too_tilted(original, changed, 1.0, none) is none
  expect find_too_tilted(original, changed, 1.0, 45.0) is none
  expect find_too_tilted(original, changed, 1.0, 44.9) == 2
  expect find_too_tilted(original, changed, 0.1, 45.0) == 0
}
