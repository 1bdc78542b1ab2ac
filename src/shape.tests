import ./fixtures { creased_dome, pieces_of, points_of, uneven_dome }
import ./grid { squared_distance }
import ./mesh { Edge, Triangle }
import ./pieces

test "a triangle's offsets are those that were worked out by hand" {
  triangle = pieces.split(3, [[0, 1, 2]], [])
  offsets = Frame(triangle[0]).round_offsets([[0, 0, 9], [100, 0, 9], [0, 30, 9]], [], 3)

  // In steps of 8, from (-50, -15, 0), (100, -15, 0) and (-50, 30, 0).
  expect offsets.rounded == [[-6, -2, 0], [13, -2, 0], [-6, 4, 0]]
  expect offsets.first_anchor == [0, 0, 9]
}

test "the finest step loses nothing on a dome" {
  dome = each(uneven_dome(8), creased_dome(8))
  originals = points_of(dome, 0.1)
  for piece in pieces_of(dome) {
    frame = Frame(piece)
    (own, border) = (piece.own_points(originals), piece.border_points(originals))
    recovered = frame.recover(frame.round_offsets(own, border, finest_step), border)
    expect recovered.points == piece.vertices.map(vertex => originals[vertex])
  }
}

test "the finest step loses something at a hub, which a ribbon magnifies unless it's repaid" {
  (blades, last) = (u32(8000), u32(8200))
  var triangles = List<Triangle>()
  for at in 1..last {
    triangles.push([if at < blades { 0 } else { at - 1 }, at, at + 1])
  }

  piece = pieces.split(last + 1, triangles, [Edge(last - 1, last)])[1]

  // On each axis, the hub's offset is about halfway between two steps.
  var originals: List<Point> = List.filled(last + 1, [0, 0, 0])
  originals[5] = [1, -1, 3]
  (frame, own, border) = (Frame(piece), piece.own_points(originals), piece.border_points(originals))

  repays_hubs = each(false, true)
  recovered = frame.recover(frame.round_offsets(own, border, finest_step, repays_hubs), border)
  is_close = own.size.all_below(at => squared_distance(own[at], recovered.points[at]) <= 3)
  expect is_close == repays_hubs
}

test "offsets that lead off the grid are refused" {
  triangle = pieces.split(3, [[0, 1, 2]], [])
  rounded: List<Offset> = [[1 << 60, 0, 0], [-(1 << 60), 0, 0], [1 << 60, 0, 0]]
  offsets = Offsets { step: each(-8, coarsest_step), rounded, first_anchor: [0, 0, 0] }
  expect Frame(triangle[0]).recover(offsets, []) fails Unstable {}
}

// Solves a square system, whose right side is its last column, by Gauss-Jordan elimination.
fn eliminate(take rows: List<List<F64>>) -> List<F64> {
  size = rows.size
  for pivot in 0..size {
    for row in 0..size {
      if row == pivot { continue }
      factor = rows[row][pivot] / rows[pivot][pivot]
      for column in 0..=size { rows[row][column] -= factor * rows[pivot][column] }
    }
  }

  List.filled_by(size, row => rows[row][size] / rows[row][row])
}

// The textbook decoder, for heights alone: the normal equations, in floats and as a dense matrix.
fn least_squares(piece: Piece, offsets: Offsets, anchors: [Anchor], placed: [Point]) -> List<F64> {
  size = piece.vertices.size
  var normal = List.filled(size, List.filled(size + 1, 0.0))
  for member, links in piece.links {
    border = piece.border.filter(link => link.member == member)
    degree = F64(links.size + border.size)
    var equation = List.filled(size + 1, 0.0)
    equation[member] = 1.0
    for other in links { equation[other] = -1.0 / degree }
    equation[size] = F64(offsets.rounded[member][2]).ldexp(offsets.step)
    for link in border { equation[size] += F64(placed[link.vertex][2]) / degree }

    for row in 0..size {
      for column in 0..=size {
        normal[row][column] += degree * equation[row] * equation[column]
      }
    }
  }

  for anchor in anchors {
    edit row = normal[anchor.member]
    row.fill(0.0)
    row[anchor.member] = 1.0
    row[size] = F64(anchor.point[2])
  }

  eliminate(normal)
}

test "anchors are met exactly, by the shape that least squares gives" {
  seed = each(1..=4)
  dome = each(uneven_dome(5, seed), creased_dome(8, seed))
  originals = points_of(dome, 0.1)
  piece = pieces_of(dome).last() else panic("a dome has a surface")
  frame = Frame(piece)
  border = piece.border_points(originals)
  offsets = frame.round_offsets(piece.own_points(originals), border, coarsest_step)

  var recovered = frame.recover(offsets, border), anchors = List<Anchor>()
  if offsets.first_anchor is some(point) { anchors.push(Anchor { member: 0, point }) }
  for member in [Member(35), 12, 13, 27, 4] {
    anchor = Anchor { member, point: originals[piece.vertices[member]] }
    recovered.pin(anchor, frame.response(member))
    anchors.push(anchor)
    for held in anchors { expect recovered.points[held.member] == held.point }

    // The step is 8,192 units, and each bend is rounded to a whole one.
    for at, height in least_squares(piece, offsets, anchors, originals) {
      expect (F64(recovered.points[at][2]) - height).abs() < 4.0
    }
  }
}

test "a member can't be anchored twice" {
  dome = uneven_dome(3)
  originals = points_of(dome, 0.1)
  piece = pieces_of(dome)[0]
  frame = Frame(piece)
  var recovered = frame.recover(frame.round_offsets(piece.own_points(originals), [], 8), [])
  recovered.pin(Anchor { member: 9, point: [1, 2, 3] }, frame.response(9))

  member = each(Member(0), Member(9))
  expect recovered.pin(
    Anchor { member, point: [4, 5, 6] },
    frame.response(member),
  ) fails Unstable {}
}
