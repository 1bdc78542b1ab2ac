// A mean over a whole mesh would hide a local ripple, so these tests look at the worst place in a
// decoded file. Their limits aren't from the spec.
import vectors { Vec3, vec3 }
import ./codec
import ./fixtures { Layout, creases_for, uneven_dome }
import ./mesh { Edge, Mesh, Vertex, sides }
import ./plain_rounding
import ./sample
import ./tilt { MaxTilt }

// At this tolerance the step is as coarse as it gets, which is an eighth of it.
const tolerance = 0.0164

// On an evenly spaced panel, rounding errors line up, and on an uneven one they're noise.
fn panel(layout: Layout, is_even: Bool) -> Mesh {
  surface = if is_even { even_dome(32) } else { uneven_dome(32) }
  Mesh { ..surface, creases: creases_for(layout, 32) }
}

fn even_dome(cells: Size) -> Mesh {
  sample.sheet(cells, cells, (across, up) => {
    (x, y) = (100.0 * across, 100.0 * up)
    vec3(x, y, 2.0 * (x / 17.0).sin() - ((x - 50.0).powi(2) + (y - 40.0).powi(2)) / 300.0)
  })
}

test "the worst bump, kink and tilt are small, at rims, anchors and creases too, with any limit" {
  layout = each(Layout.all)
  original = panel(layout, is_even: each(true, false))
  limits: List<MaxTilt?> = [none, 5.0, 0.03]
  decoded = codec.decode(codec.encode(original, tolerance, each(limits)).bytes)

  // Half a step on each axis makes 0.108 tolerances, and the anchors' bends add a little.
  expect worst_bump(original, decoded) < tolerance / 8.0

  // Where a crease ends in the middle of a panel, its tip holds the surface and leaves a dimple.
  (max_kink, max_tilt) = if layout is :half | :stub { (0.4, 0.6) } else { (0.2, 0.4) }
  rounded = plain_rounding.apply(original, tolerance)
  expect worst_kink(original, decoded) < max_kink * worst_kink(original, rounded)
  expect worst_tilt(original, decoded) < max_tilt * worst_tilt(original, rounded)
}

test "one vertex out of place would be noticed, on a rim, beside a crease or on it" {
  original = panel(:across, is_even: true)
  var marred = copy original
  marred.positions[each(5, 15 * 33 + 9, 16 * 33 + 9)].z += tolerance / 2.0

  rounded = plain_rounding.apply(original, tolerance)
  expect worst_bump(original, marred) > tolerance / 8.0
  expect worst_kink(original, marred) > 0.2 * worst_kink(original, rounded)
}

// Returns the most that a vertex has moved against the average of its neighbors. For a vertex on a
// crease, those are the ones along it, and a junction has none.
fn worst_bump(original: Mesh, changed: Mesh) -> F64 {
  count = original.positions.size
  moves = List.filled_by(count, at => changed.positions[at] - original.positions[at])
  along = joined(count, original.creases)
  around = joined(count, original.triangles.flat_map(triangle => sides(triangle).list()))

  var worst = 0.0
  for at, own in moves {
    if along[at].size > 2 { continue }
    others = if along[at].is_empty() { around[at] } else { along[at] }
    var total = vec3(0.0, 0.0, 0.0)
    for other in others { total += moves[other] }
    worst = max(worst, (own - total / F64(others.size)).length())
  }

  worst
}

fn joined(count: Size, edges: [Edge]) -> List<List<Vertex>> {
  var others = List.filled(count, List<Vertex>())
  for edge in edges {
    _ = others[edge.low].push_unique(edge.high)
    _ = others[edge.high].push_unique(edge.low)
  }

  others
}

// Returns the most that two triangles have turned against each other, about an edge that isn't a
// crease. That's what breaks a stripe.
fn worst_kink(original: Mesh, changed: Mesh) -> F64 {
  (all_turns, creases) = (turns(original, changed), Set.of(original.creases))
  var first_turns = Map<Edge, Vec3<F64>>(), worst = 0.0
  for at, triangle in original.triangles {
    for side in sides(triangle) {
      if creases.has(side) { continue }
      worst = max(worst, (all_turns[at] - first_turns.get_or_insert(side, all_turns[at])).length())
    }
  }

  worst
}

fn worst_tilt(original: Mesh, changed: Mesh) -> F64 {
  var worst = 0.0
  for turn in turns(original, changed) { worst = max(worst, turn.length()) }
  worst
}

// Returns how each triangle's unit normal has changed.
fn turns(original: Mesh, changed: Mesh) -> List<Vec3<F64>> {
  List.filled_by(original.triangles.size, at => normal(changed, at) - normal(original, at))
}

fn normal(surface: Mesh, triangle: Int) -> Vec3<F64> {
  [a, b, c] = surface.triangles[triangle]
  corner = surface.positions[a]
  (surface.positions[b] - corner).cross(surface.positions[c] - corner).normalize_or_zero()
}
