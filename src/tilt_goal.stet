// What a limit on tilt asks of each piece. It's judged on the grid, from just the piece's own
// points and its border's, so nothing beyond a crease has a say in how finely a piece is rounded.
import vectors { vec3 }
import ./grid { Point, Radius }
import ./measures { Corners, least_height }
import ./mesh { Triangle }
import ./pieces { Piece }
import ./tilt { MaxTilt }

// A triangle whose corners are places in a list of a piece's own points, followed by its border's.
type Facet = [u32; 3]

// A surface has each triangle that it has a corner of. A junction or a crease has none.
pub data TiltGoal { max_tilt: MaxTilt, facets: List<Facet> }

// Snapping moves a vertex by under 0.87 units, so one corner moves by less than this against the
// others. The rest is room for the rounding of floats.
const snap_slack = 2.0

// Returns a goal for each piece.
pub fn for_pieces(
  all_pieces: [Piece],
  triangles: [Triangle],
  vertex_count: Size,
  max_tilt: MaxTilt,
) -> List<TiltGoal> {
  var surfaces: List<Size?> = List.filled(vertex_count, none)
  for at, piece in all_pieces {
    if piece.role is not :surface { continue }
    for vertex in piece.vertices { surfaces[vertex] = at }
  }

  // Corners that are on no crease are neighbors, so they're all in the same surface.
  var touching = List.filled(all_pieces.size, List<Triangle>())
  for triangle in triangles {
    [a, b, c] = triangle
    if (surfaces[a] else surfaces[b] else surfaces[c]) is some(at) { touching[at].push(triangle) }
  }

  var goals = List<TiltGoal>(), places = List.filled(vertex_count, u32(0))
  for at, piece in all_pieces {
    for place, vertex in piece.vertices + piece.border.map(link => link.vertex) {
      places[vertex] = u32(place)
    }

    facets: List<Facet> = touching[at].map(([a, b, c]) => [places[a], places[b], places[c]])
    goals.push(TiltGoal { max_tilt, facets })
  }

  goals
}

// Returns the greatest ratio of a facet's tilt to what it's allowed, so the goal is met if that's
// at most 1. The limit is on the mesh as it was before it was snapped, so each facet is allowed
// less by as much as that can have turned it, and is only let off if it was surely too thin.
pub fn TiltGoal.worst_ratio(self, originals: [Point], decoded: [Point], radius: Radius) -> F64 {
  thin_below = tilt.thin_below(F64(radius), @max_tilt)
  var worst = 0.0
  for facet in @facets {
    was = corners_at(originals, facet)
    height = least_height(was)
    if height + snap_slack < thin_below { continue }

    // A grid's radius is at least 9,998, so this is over three quarters of the limit.
    allowed = @max_tilt - (snap_slack / height).asin().to_degrees()
    worst = max(worst, tilt.between(was, corners_at(decoded, facet)) / allowed)
  }

  worst
}

fn corners_at(points: [Point], facet: Facet) -> Corners {
  grid.per_axis(corner => {
    [x, y, z] = points[facet[corner]]
    vec3(F64(x), F64(y), F64(z))
  })
}
