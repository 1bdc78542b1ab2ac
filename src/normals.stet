// Which way a mesh faces, which is all that a reflection depends on.
import graph { UnionFind }
import vectors { vec3 }
import ./measures { Direction, area_normal, corners_in }
import ./mesh { Edge, Mesh, Triangle, sides }
import ./winding { edge_of, match_sides, next_corner }

// Returns a normal for corner k of triangle t at 3 * t + k. It's the average over the triangles
// that can be reached by going around that vertex without crossing a crease. Only triangles that
// are wound alike are averaged.
pub fn corner_normals(surface: Mesh) -> List<Direction> {
  fans = label_fans(surface.triangles, surface.creases)
  var totals = List.filled(fans.size, vec3(0.0, 0.0, 0.0))
  for corner, fan in fans {
    totals[fan] += area_normal(corners_in(surface, surface.triangles[corner / 3]))
  }

  fans.map(fan => totals[fan].normalize_or_zero())
}

// Gives the same label to the corners that share a normal. Each label is the number of a corner.
pub fn label_fans(triangles: [Triangle], creases: [Edge]) -> List<Size> {
  // No fan reaches across a crease, or through a point where triangles only touch.
  claim result.size == 3 * triangles.size
  claim every is_marked: List<Bool> {
    if is_one_side(is_marked, triangles, creases) {
      every corner, fan in result { is_marked.get(fan / 3) == is_marked.get(corner / 3) }
    }
  }

  creased = Set.of(creases)
  var fans = UnionFind.new()
  for side, across in match_sides(triangles) {
    invariant every is_marked: List<Bool> {
      if is_one_side(is_marked, triangles, creases) {
        every corner in 0..3 * triangles.size {
          is_marked.get(fans.smallest_in_set(corner) / 3) == is_marked.get(corner / 3)
        }
      }
    }

    other = across else continue
    if creased.has(sides(triangles[side / 3])[side % 3]) { continue }

    // The other side has to come back to this one's corner, or their normals would cancel.
    end = next_corner(other)
    if triangles[side / 3][side % 3] == triangles[end / 3][end % 3] { _ = fans.union(side, end) }
  }

  fans.labels(3 * triangles.size)
}

// The marked triangles share no edge with the rest, except for creases.
pub spec fn is_one_side(is_marked: [Bool], triangles: [Triangle], creases: [Edge]) -> Bool {
  is_marked.size == triangles.size and every a in 0..3 * triangles.size {
    every b in 0..3 * triangles.size {
      if edge_of(a, triangles) is some(edge) and edge_of(b, triangles) == edge {
        creases.has(edge) or is_marked[a / 3] == is_marked[b / 3]
      }
    }
  }
}
