// Which way a mesh faces, which is all that a reflection depends on.
import graph { UnionFind }
import vectors { Vec3, vec3 }
import ./mesh { Edge, Mesh, Triangle, sides }
import ./winding { edge_of, match_sides, next_corner }

pub type Direction = Vec3<F64>

// Its length is twice the triangle's area.
pub fn area_normal(surface: Mesh, triangle: Triangle) -> Direction {
  [a, b, c] = triangle
  (surface.positions[b] - surface.positions[a]).cross(surface.positions[c] - surface.positions[a])
}

// Returns a normal for corner k of triangle t at 3 * t + k. It's the average over the triangles
// that can be reached by going around that vertex without crossing a crease. Only triangles that
// are wound alike are averaged.
pub fn corner_normals(surface: Mesh) -> List<Direction> {
  fans = label_fans(surface.triangles, surface.creases)
  var totals = List.filled(fans.size, vec3(0.0, 0.0, 0.0))
  for corner, fan in fans {
    totals[fan] += area_normal(surface, surface.triangles[corner / 3])
  }

  fans.map(fan => totals[fan].normalize_or_zero())
}

// Gives the same label to the corners that share a normal. Each label is the number of a corner.
pub fn label_fans(triangles: [Triangle], creases: [Edge]) -> List<Size> {
  // No fan reaches across a crease, or through a point where triangles only touch.
  claim result.size == 3 * triangles.size
  claim every is_marked: List<Bool> {
    if is_one_side(is_marked, triangles, creases) {
      every corner, fan in result { is_marked.get(fan / 3) == is_marked.get(corner / 3) }
    }
  }

  creased = Set.of(creases)
  var fans = UnionFind.new()
  for side, across in match_sides(triangles) {
    invariant every is_marked: List<Bool> {
      if is_one_side(is_marked, triangles, creases) {
        every corner in 0..3 * triangles.size {
          is_marked.get(fans.smallest_in_set(corner) / 3) == is_marked.get(corner / 3)
        }
      }
    }

    other = across else continue
    if creased.has(sides(triangles[side / 3])[side % 3]) { continue }

    // The other side has to come back to this one's corner, or their normals would cancel.
    end = next_corner(other)
    if triangles[side / 3][side % 3] == triangles[end / 3][end % 3] { _ = fans.union(side, end) }
  }

  fans.labels(3 * triangles.size)
}

// The marked triangles share no edge with the rest, except for creases.
pub spec fn is_one_side(is_marked: [Bool], triangles: [Triangle], creases: [Edge]) -> Bool {
  is_marked.size == triangles.size and every a in 0..3 * triangles.size {
    every b in 0..3 * triangles.size {
      if edge_of(a, triangles) is some(edge) and edge_of(b, triangles) == edge {
        creases.has(edge) or is_marked[a / 3] == is_marked[b / 3]
      }
    }
  }
}

pub fn degrees_between(a: Direction, b: Direction) -> F64 {
  a.cross(b).length().atan2(a.dot(b)).to_degrees()
}

// Returns the mean angle, in degrees and weighted by area, by which the triangles have turned. One
// that has collapsed counts as a right angle. It's none if the original has no area.
pub fn mean_tilt(original: Mesh, changed: Mesh) -> F64? {
  var total = 0.0, area = 0.0
  for triangle in original.triangles {
    (was, now) = (area_normal(original, triangle), area_normal(changed, triangle))
    tilt = if now.length() > 0.0 { degrees_between(was, now) } else { 90.0 }
    total += tilt * was.length()
    area += was.length()
  }

  if area > 0.0 { total / area } else { none }
}
