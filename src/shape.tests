import ./fixtures { creased_dome, pieces_of, points_of, uneven_dome }
import ./pieces

test "offsets, worked by hand" {
  triangle = pieces.split(3, [[0, 1, 2]], [])
  offsets = Frame(triangle[0]).round_offsets([[0, 0, 9], [100, 0, 9], [0, 30, 9]], 3)

  // In steps of 8, from (-50, -15, 0), (100, -15, 0) and (-50, 30, 0).
  expect offsets.rounded == [[-6, -2, 0], [13, -2, 0], [-6, 4, 0]]
  expect offsets.first_anchor == [0, 0, 9]
}

test "the finest step loses nothing" {
  dome = each(uneven_dome(8), creased_dome(8))
  originals = points_of(dome, 0.1)
  for piece in pieces_of(dome) {
    frame = Frame(piece)
    recovered = frame.recover(frame.round_offsets(originals, finest_step), originals)
    expect recovered.points == piece.vertices.map(vertex => originals[vertex])
  }
}

test "offsets that lead off the grid are refused" {
  triangle = pieces.split(3, [[0, 1, 2]], [])
  rounded: List<Offset> = [[1 << 60, 0, 0], [-(1 << 60), 0, 0], [1 << 60, 0, 0]]
  offsets = Offsets { step: each(-8, coarsest_step), rounded, first_anchor: [0, 0, 0] }
  expect Frame(triangle[0]).recover(offsets, []) fails Unstable {}
}
