import ./fixtures { Face, Layout, creases_for, join_up, points_of, uneven_dome }
import ./mesh { Vertex }

// Returns the normal that each corner names, as it's printed.
fn printed(points: [Point], triangles: [Triangle], creases: [Edge] = []) -> List<Text> {
  shading = Shading(points, triangles, creases)
  shading.of_corners.map(index => shading.normals[index].text())
}

// Around the edge from 0 to 1 are a floor of area 8, a wall of area 6, and a fin.
const hinge: List<Point> = [[0, 0, 0], [4, 0, 0], [0, 4, 0], [0, 0, 3], [0, -5, 0]]
const floor: Triangle = [0, 1, 2]
const wall: Triangle = [1, 0, 3]
const sharp: List<Text> = ["0 0 1", "0 0 1", "0 0 1", "0 1 0", "0 1 0", "0 1 0"]

test "normals are weighted by area, and listed once each in order of first use" {
  shading = Shading(hinge, [floor, wall], [])
  expect shading.normals.map(normal => normal.text()) == ["0 0.6 0.8", "0 0 1", "0 1 0"]
  expect shading.of_corners == [0, 0, 1, 0, 0, 2]
}

test "normals that differ past the sixth decimal are listed once" {
  points: List<Point> = [[0, 0, 0], [10_000_000, 0, 0], [0, 10_000_000, 1], [0, -10_000_000, 3]]
  expect Shading(points, [floor, wall], []).normals == [unit_normal.up]
}

test "a crease, a third triangle, opposite winding or a mere touch keeps triangles apart" {
  expect printed(hinge, [floor, wall], [Edge(0, 1)]) == sharp
  expect printed(hinge, [floor, wall, [1, 0, 4]])[..6] == sharp
  expect printed(hinge, [floor, [0, 1, 3]]) == sharp[..3] + ["0 -1 0", "0 -1 0", "0 -1 0"]
  expect printed(hinge, [floor, [0, 3, 4]]) == sharp[..3] + ["1 0 0", "1 0 0", "1 0 0"]
}

test "a triangle with a point twice faces up, and neither joins nor parts others" {
  found = printed(hinge, [floor, wall, [0, 1, 1]])
  expect found == printed(hinge, [floor, wall]) + ["0 0 1", "0 0 1", "0 0 1"]
}

test "a triangle whose points are in line takes its neighbor's normal, where it has one" {
  points: List<Point> = [[0, 0, 0], [4, 0, 0], [2, 0, 0], [0, 0, 3]]
  expect printed(points, [[0, 1, 2], wall])[..3] == ["0 1 0", "0 1 0", "0 0 1"]
}

test "a triangle that's listed again back to front keeps its own normal" (
  a: Point,
  b: Point,
  c: Point,
) {
  (front, back): (Triangle, Triangle) = ([0, 1, 2], each([2, 1, 0], [1, 0, 2], [0, 2, 1]))
  points = [a, b, c]
  expect printed(points, [front, back]) == printed(points, [front]) + printed(points, [back])
}

test "a sum that all but cancels is still the normal" {
  far = 1 << 47
  points: List<Point> = [[-far, 0, 0], [far, 0, 0], [0, far, far], [0, far - 1, far]]
  expect printed(points, [floor, wall])[0] == "0 0 1"
}

// A slow model, from the rules' words. Returns the triangles that are smoothed with one at a point.
fn slow_fan(first: Size, point: Vertex, triangles: [Triangle], creases: [Edge]) -> List<Size> {
  var fan = [first].list(), done = 0
  while done < fan.size {
    own = triangles[fan[done]]
    for other in own {
      sharing = range_of(triangles).filter(at => {
        is_proper(triangles[at]) and triangles[at].has(point) and triangles[at].has(other)
      })

      if not is_proper(own) or other == point or sharing.size != 2 { continue }
      if creases.has(Edge(point, other)) { continue }
      if sharing.count(at => runs(triangles[at], point, other)) != 1 { continue }
      for at in sharing { _ = fan.push_unique(at) }
    }

    done += 1
  }

  fan
}

fn range_of(triangles: [Triangle]) -> List<Size> { List.filled_by(triangles.size, at => Size(at)) }

fn is_proper(triangle: Triangle) -> Bool { Set.of(triangle).size == 3 }

fn runs(triangle: Triangle, from: Vertex, to: Vertex) -> Bool {
  [0, 1, 2].any(k => triangle[k] == from and triangle[(k + 1) % 3] == to)
}

// Adds up the areas of the triangles' shadows along each axis, by the shoelace formula.
fn slow_sum(points: [Point], triangles: [Triangle]) -> Facing {
  var sum: Facing = [0, 0, 0]
  for triangle in triangles {
    for k in 0..3 {
      (from, to) = (points[triangle[k]], points[triangle[(k + 1) % 3]])
      for axis, (x, y) in [(1, 2), (2, 0), (0, 1)] {
        sum[axis] += i128(from[x]) * to[y] - i128(to[x]) * from[y]
      }
    }
  }

  sum
}

fn expect_as_modeled(points: [Point], triangles: [Triangle], creases: [Edge]) {
  var expected = List<Text>()
  for at, triangle in triangles {
    for point in triangle {
      fan = slow_fan(at, point, triangles, creases).map(member => triangles[member])
      sums = [slow_sum(points, fan), slow_sum(points, [triangle]), [0, 0, 1]]
      normal = sums.filter_map(sum => UnitNormal.along(sum))[0]
      expected.push(normal.text())
    }
  }

  expect printed(points, triangles, creases) == expected
  listed = Shading(points, triangles, creases).normals.map(normal => normal.text())
  expect listed == Set.of(expected).keys()
}

// So few points make for many shared edges, and small coordinates for many sums of nothing.
test "any tangle's normals are the slow model's" (places: [(u8, u8, u8); 7], faces: List<Face>) {
  points: List<Point> = places.map(((x, y, z)) => [x % 3, y % 3, z % 3])
  (triangles, creases) = join_up(7, faces)
  expect_as_modeled(points, triangles, creases)
}

test "a dome's normals are the slow model's, with any layout of creases" {
  dome = uneven_dome(8)
  expect_as_modeled(points_of(dome, 0.1), dome.triangles, creases_for(each(Layout.all), 8))
}
