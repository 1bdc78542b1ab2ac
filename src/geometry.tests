import random
import ./fixtures { Layout, creased_dome, creases_for, pieces_of, points_of, uneven_dome }
import ./grid { squared_distance }
import ./mesh { Mesh, Vertex }
import ./tilt { MaxTilt }
import ./tilt_goal

// This is the radius at which the step is coarsest, so even small meshes need anchors.
const radius = 16_384

test "decoding after each anchor shows that the next went to the mesh's greatest error" {
  expect_anchors_at_greatest_errors(each(uneven_dome(30), creased_dome(40)))
}

test "each anchor goes to the greatest error around junctions, loops and the end of a crease" {
  creases = creases_for(each(Layout.cross, :spoked_ring, :half), 48)
  expect_anchors_at_greatest_errors(Mesh { ..uneven_dome(48), creases })
}

fn goals_for(whole: Mesh, max_tilt: MaxTilt) -> List<TiltGoal> {
  tilt_goal.for_pieces(pieces_of(whole), whole.triangles, whole.positions.size, max_tilt)
}

test "each anchor goes to the greatest error when a limit on tilt takes a finer step" {
  dome = Mesh { ..uneven_dome(48, seed: 5), creases: creases_for(:stub, 48) }
  (all_pieces, originals, goals) = (pieces_of(dome), points_of(dome, 0.1), goals_for(dome, 1.2))
  expect encode(all_pieces, originals, radius, goals)[1].offsets.step
    < encode(all_pieces, originals, radius)[1].offsets.step
  expect_anchors_at_greatest_errors(dome, goals)
}

test "with a limit on tilt, creases lose nothing" {
  dome = Mesh { ..uneven_dome(16), creases: creases_for(each(Layout.all), 16) }
  (all_pieces, originals) = (pieces_of(dome), points_of(dome, 0.1))
  coded = encode(all_pieces, originals, radius, goals_for(dome, 45.0))
  decoded = decode(all_pieces, coded, originals.size)
  for crease in dome.creases {
    for end in [crease.low, crease.high] { expect decoded[end] == originals[end] }
  }
}

fn expect_anchors_at_greatest_errors(dome: Mesh, goals: [TiltGoal] = []) {
  (all_pieces, originals) = (pieces_of(dome), points_of(dome, 0.1))
  coded = encode(all_pieces, originals, radius, goals)
  expect coded.sum(piece => piece.anchors.size) >= 3

  var so_far = coded.map(piece => CodedPiece { offsets: piece.offsets, anchors: [] })
  loop {
    decoded = decode(all_pieces, so_far, originals.size)
    errors = List.filled_by(decoded.size, at => squared_distance(decoded[at], originals[at]))
    worst = errors.find_max_by(error => error) else panic("the dome has vertices")
    if errors[worst] <= radius * radius { break }

    at = all_pieces.find_where(piece => piece.vertices.has(u32(worst))) else panic("it's in one")
    anchor = coded[at].anchors[so_far[at].anchors.size]
    expect all_pieces[at].vertices[anchor.member] == worst
    expect anchor.point == originals[worst]
    so_far[at].anchors.push(anchor)
  }

  expect so_far == coded
}

test "denting one side of a crease changes nothing on the crease or beyond it" {
  dome = creased_dome(24)
  (all_pieces, originals) = (pieces_of(dome), points_of(dome, 0.1))
  (dented_side, rest) = each(((0, 12), (12, 25)), ((13, 25), (0, 13)))
  var dented = copy originals
  for vertex in 25 * dented_side.0..25 * dented_side.1 {
    dented[vertex][2] -= 70_001 * (vertex % 7)
  }

  before = decode(all_pieces, encode(all_pieces, originals, radius), originals.size)
  after = decode(all_pieces, encode(all_pieces, dented, radius), originals.size)
  expect before != after
  expect before[25 * rest.0..25 * rest.1] == after[25 * rest.0..25 * rest.1]
}

// No step is fine enough for the offset of a vertex with thousands of neighbors, and a ribbon
// magnifies what's lost. A small radius lets a short ribbon stand for a long one.
test "any radius is reached, even where the finest step loses something" {
  var rng = random.new(u64(each(0..12))), triangles = List<Triangle>(), last = Vertex(1)
  for _ in 0..1 + rng.below(2) {
    hub = last - 1
    for _ in 0..4096 + rng.below(8192) {
      triangles.push([hub, last, last + 1])
      last += 1
    }

    for _ in 0..rng.below(2000) {
      triangles.push([last - 1, last, last + 1])
      last += 1
    }
  }

  creases: List<Edge> = if rng.below(2) == 0 { [] } else { [Edge(last - 1, last)] }
  originals: List<Point> = List.filled_by(last + 1, _ => [rng.below(999), rng.below(999), 0])
  all_pieces = pieces.split(originals.size, triangles, creases)
  small_radius = 8 + rng.below(32)
  decoded = decode(all_pieces, encode(all_pieces, originals, small_radius), originals.size)
  for at, point in decoded {
    expect squared_distance(point, originals[at]) <= small_radius * small_radius
  }
}
