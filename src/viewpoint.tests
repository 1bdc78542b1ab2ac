import ./fixtures { leaning_doors, loose_mesh, shut_door, upright_doors }
import ./mesh { Position }
import ./obj

expect Viewpoint(obj.parse(upright_doors)) == :both_ends(:z)
expect Viewpoint(obj.parse(leaning_doors)) == :both_ends(:y)
expect Viewpoint(obj.parse(shut_door)) == :both_ends(:x)

type Point = [Int; 3]

// The coordinates are in tenths, and away from zero, so areas that tie on paper don't as floats.
fn in_tenths(point: Point) -> Position {
  [x, y, z] = point
  vec3(F64(x + 7), F64(y + 130), F64(z - 4000)) / 10
}

// Twice the area of a triangle's shadow along an axis, which is negative if it faces away.
fn shadow(corners: [Point; 3], axis: Size) -> Int {
  (u, v) = ((axis + 1) % 3, (axis + 2) % 3)
  List
    .filled_by(3, k => {
      (from, to) = (corners[k], corners[(k + 1) % 3])
      from[u] * to[v] - from[v] * to[u]
    })
    .sum()
}

// A slow model of README.md's rule, in exact integers.
fn expect_rule(triangles: [[Point; 3]]) {
  totals = List.filled_by(3, axis => triangles.sum(corners => shadow(corners, axis).abs()))
  sum = List.filled_by(3, axis => triangles.sum(corners => shadow(corners, axis)))
  total = max(totals[0], max(totals[1], totals[2]))
  best: Axis = if totals[2] == total { :z } else if totals[1] == total { :y } else { :x }

  loose = loose_mesh(triangles.map(([a, b, c]) => [in_tenths(a), in_tenths(b), in_tenths(c)]))
  found = Viewpoint(loose)
  if 4 * sum.sum(part => part * part) > total * total {
    expected = vec3(F64(sum[0]), F64(sum[1]), F64(sum[2])).normalize_or_zero()
    expect found is :in_front(direction) and (direction - expected).length() < 1e-9
  } else {
    expect found == :both_ends(best)
  }
}

test "a triangle whose corners are in line on paper faces no way" {
  expect_rule([[[2, 2, 2], [0, 2, 0], [1, 2, 1]]])
}

// The corners have few places to be in, so that there are many ties.
test "any triangles are seen from where the rule says" (drawn: List<[(u8, u8, u8); 3]>) {
  expect_rule(drawn.map(corners => {
    points = corners.map(((x, y, z)) => [Int(x % 3), Int(y % 3), Int(z % 3)])
    [points[0], points[1], points[2]]
  }))
}

test "a tie between axes goes to z and then y, and a sum of just half isn't enough" {
  var triangles = List<[Point; 3]>()
  for axis in 0..3 {
    var across: Point = [0, 0, 0], up: Point = [0, 0, 0], back: Point = [0, 0, 0]
    (across[(axis + 1) % 3], up[(axis + 2) % 3]) = (1, each(0..4))
    back[(axis + 2) % 3] = -each(0..3)
    triangles.extend([[[0, 0, 0], across, up], [[0, 0, 0], across, back]])
  }

  expect_rule(triangles)
}
