// The normals that `decode --normals` writes. They're smoothed around the same fans as the
// picture's are, but added up on the grid, where nothing is rounded.
part shading_promises

import ./grid { Point, per_axis }
import ./mesh { Edge, Triangle }
import ./normals { is_one_side, label_fans }
import ./unit_normal { Facing, UnitNormal }

pub type Shading {
  pub readonly normals: List<UnitNormal>,  // Each is listed once, in order of first use.
  pub readonly of_corners: List<Size>,  // The index of each corner's normal, three to a triangle.
}
  claim every index in @of_corners { index < @normals.size }

// The mesh has to be welded, or its seams would show.
pub fn Shading.new(points: [Point], triangles: [Triangle], creases: [Edge]) -> Shading {
  // Each corner names its own normal, and none is listed twice.
  claim result.of_corners.size == 3 * triangles.size
  claim result.of_corners.map(index => result.normals[index]) == smooth(points, triangles, creases)
  claim every a, one in result.normals {
    every b, other in result.normals { a == b or one != other }
  }

  var listed = List<UnitNormal>(), of_corners = List<Size>(), indexes = Map<UnitNormal, Size>()
  smoothed = smooth(points, triangles, creases)
  for corner, normal in smoothed {
    invariant of_corners.size == corner
    invariant every done, index in of_corners { listed.get(index) == smoothed[done] }
    invariant every known, index in indexes { listed.get(index) == known }
    invariant every index, known in listed { indexes.get(known) == index }

    index = indexes.get_or_insert(normal, listed.size)
    if index == listed.size { listed.push(normal) }
    of_corners.push(index)
  }

  Shading { normals: listed, of_corners }
}

// Returns each corner's normal.
fn smooth(points: [Point], triangles: [Triangle], creases: [Edge]) -> List<UnitNormal> {
  fans = label_fans(triangles, creases)
  facings = facings_of(points, triangles)
  totals = add_up(facings, fans)
  List.filled_by(fans.size, corner => normal_for(totals[fans[corner]], facings[corner / 3]))
}

// Returns the sum for each fan, by its label. `facings` has one item for each triangle.
fn add_up(facings: [Facing], fans: [Size]) -> List<Facing> {
  claim result.size == fans.size and are_sums(result, facings, fans)

  var totals: List<Facing> = List.filled(fans.size, [0, 0, 0])
  for corner, fan in fans {
    totals[fan] = per_axis(axis => totals[fan][axis] + facings[corner / 3][axis])
  }

  totals
}

fn normal_for(total: Facing, own: Facing) -> UnitNormal {
  UnitNormal.along(total) else UnitNormal.along(own) else unit_normal.up
}

fn facings_of(points: [Point], triangles: [Triangle]) -> List<Facing> {
  triangles.map(triangle => facing(points, triangle))
}

// Its length is twice the triangle's area.
fn facing(points: [Point], triangle: Triangle) -> Facing {
  (a, b, c) = (points[triangle[0]], points[triangle[1]], points[triangle[2]])
  (u, v) = (per_axis(axis => i128(b[axis] - a[axis])), per_axis(axis => i128(c[axis] - a[axis])))
  [u[1] * v[2] - u[2] * v[1], u[2] * v[0] - u[0] * v[2], u[0] * v[1] - u[1] * v[0]]
}
