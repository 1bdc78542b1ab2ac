// Which way a mesh faces, which is all that a reflection depends on.
import graph { UnionFind }
import vectors { Vec3, vec3 }
import ./mesh { Edge, Mesh, Triangle, sides }
import ./winding { match_sides, next_corner }

pub type Direction = Vec3<F64>

// Its length is twice the triangle's area.
pub fn area_normal(surface: Mesh, triangle: Triangle) -> Direction {
  [a, b, c] = triangle
  (surface.positions[b] - surface.positions[a]).cross(surface.positions[c] - surface.positions[a])
}

// Returns a normal for corner k of triangle t at 3 * t + k. It's the average over the triangles
// that can be reached by going around that vertex without crossing a crease. Only triangles that
// are wound alike are averaged.
pub fn corner_normals(surface: Mesh) -> List<Direction> {
  fans = label_fans(surface.triangles, surface.creases)
  var totals = List.filled(fans.size, vec3(0.0, 0.0, 0.0))
  for corner, fan in fans {
    totals[fan] += area_normal(surface, surface.triangles[corner / 3])
  }

  fans.map(fan => totals[fan].normalize_or_zero())
}

// Gives the same label to the corners that share a normal. Each label is the number of a corner.
pub fn label_fans(triangles: [Triangle], creases: [Edge]) -> List<Size> {
  marked = Set.of(creases)
  var fans = UnionFind.new()
  for side, across in match_sides(triangles) {
    other = across else continue
    if marked.has(sides(triangles[side / 3])[side % 3]) { continue }

    // The other side has to come back to this one's corner, or their normals would cancel.
    end = next_corner(other)
    if triangles[side / 3][side % 3] == triangles[end / 3][end % 3] { _ = fans.union(side, end) }
  }

  fans.labels(3 * triangles.size)
}

pub fn degrees_between(a: Direction, b: Direction) -> F64 {
  a.cross(b).length().atan2(a.dot(b)).to_degrees()
}

// Returns the mean angle, in degrees and weighted by area, by which the triangles have turned. One
// that has collapsed counts as a right angle. It's none if the original has no area.
pub fn mean_tilt(original: Mesh, changed: Mesh) -> F64? {
  var total = 0.0, area = 0.0
  for triangle in original.triangles {
    (was, now) = (area_normal(original, triangle), area_normal(changed, triangle))
    tilt = if now.length() > 0.0 { degrees_between(was, now) } else { 90.0 }
    total += tilt * was.length()
    area += was.length()
  }

  if area > 0.0 { total / area } else { none }
}
