// Codes the points of a whole mesh. Pieces that have the same role don't border on each other, so
// they're worked on side by side.
part geometry_promises, geometry_rules

import parallel
import ./fit {
  CodedPiece, Fit, anchors_are_met, are_within, bent, decodes_to, fit_piece, is_anchored, is_due,
  is_fit,
}
import ./grid { Point, Radius, exact_squared_distance }
import ./mesh { Edge, Triangle }
import ./neighbors { Role, is_on_crease, lists, share_a_triangle }
import ./pieces { Piece, border_of, has_no_repeats, is_cut, own_of, point_at, respects_creases }
import ./shape { Anchor, Frame }
import ./tilt_goal { TiltGoal }

// How many anchors' responses the decoder works out side by side, and so holds in memory.
const responses_at_once = 8

// Returns a code for each piece, from which every point decodes to within `radius` of its original.
// `goals` has one for each piece, or is empty if there's no limit on tilt.
pub fn encode(
  all_pieces: [Piece],
  originals: [Point],
  radius: Radius,
  goals: [TiltGoal] = [],
) -> List<CodedPiece> {
  proved require is_cut(all_pieces, originals.size)
  claim if succeeds { result.size == all_pieces.size }
  claim if succeeds and decode(all_pieces, result, originals.size) returns points {
    is_encoding(all_pieces, result, points, originals, radius, goals)
  }

  var coded = List<CodedPiece>(), placed = unplaced(originals.size)
  while coded.size < all_pieces.size {
    start = coded.size
    stage = stage_at(all_pieces, start)
    fits = parallel.filled_by(stage.size, at => {
      encode_piece(
        stage[at],
        originals,
        stage[at].border_points(placed),
        radius,
        goals.get(start + at),
      )
    })

    spec at_start = placed
    prove every at, found in fits {
      is_chosen(
        stage[at],
        found.coded,
        border_of(stage[at], at_start),
        found.points,
        originals,
        radius,
        goals.get(start + at),
      )
    }

    for at, found in take fits {
      invariant placed.size == originals.size and coded.size == start + at
      invariant every done, code in coded {
        is_encoded(all_pieces[done], code, placed, originals, radius, goals.get(done))
      }

      invariant every piece in stage { border_of(piece, placed) == border_of(piece, at_start) }

      spec before = placed
      place(stage[at], found.points, edit placed)
      proof stays_put(all_pieces, start + at, before, placed)
      coded.push(found.coded)
    }
  }

  prove every points: List<Point> {
    if points.size == placed.size and is_decoding(all_pieces, coded, points) { points == placed }
  } by {
    decodings_agree(all_pieces, coded, coded, points, placed, 3)
  }

  coded
}

pub fn decode(all_pieces: [Piece], coded: [CodedPiece], vertex_count: Size) -> List<Point> {
  require coded.size == all_pieces.size
  proved require is_cut(all_pieces, vertex_count)
  claim if succeeds {
    result.size == vertex_count and is_decoding(all_pieces, coded, result)
  }

  var placed = unplaced(vertex_count), start = 0
  while start < all_pieces.size {
    invariant placed.size == vertex_count and 0 <= start <= all_pieces.size
    invariant every done in 0..start { is_decoded(all_pieces[done], coded[done], placed) }

    stage = stage_at(all_pieces, start)
    decoded = parallel.filled_by(stage.size, at => {
      decode_piece(stage[at], coded[start + at], stage[at].border_points(placed))
    })

    spec at_start = placed
    prove every at, points in decoded {
      decodes_to(stage[at], coded[start + at], border_of(stage[at], at_start), points)
    }

    for at, points in decoded {
      invariant placed.size == vertex_count
      invariant every done in 0..start + at { is_decoded(all_pieces[done], coded[done], placed) }
      invariant every piece in stage { border_of(piece, placed) == border_of(piece, at_start) }

      spec before = placed
      place(stage[at], points, edit placed)
      proof stays_put(all_pieces, start + at, before, placed)
      prove is_decoded(all_pieces[start + at], coded[start + at], placed)
    }

    start += stage.size
  }

  placed
}

// Returns the piece at `start`, and those after it that have the same role.
fn stage_at(all_pieces: [Piece], start: Size) -> [Piece] {
  rest = all_pieces[start..]
  rest[..rest.find_where(piece => piece.role != rest[0].role) else rest.size]
}

fn encode_piece(
  piece: Piece,
  originals: [Point],
  border: [Point],
  radius: Radius,
  goal: TiltGoal?,
) -> Fit {
  claim if succeeds {
    is_chosen(piece, result.coded, border, result.points, originals, radius, goal)
  }

  fit_piece(
    piece,
    piece.own_points(originals),
    piece.border_points(originals),
    border,
    radius,
    goal,
  )
}

fn decode_piece(piece: Piece, coded: CodedPiece, border: [Point]) -> List<Point> {
  claim if succeeds { decodes_to(piece, coded, border, result) }

  frame = Frame(piece)
  var recovered = frame.recover(coded.offsets, border)
  spec start = recovered
  var done = 0
  while done < coded.anchors.size {
    invariant 0 <= done <= coded.anchors.size
    invariant bent(frame, start, coded.anchors[..done]) == recovered

    anchors = coded.anchors[done..].first_items(responses_at_once)
    responses = parallel.map(anchors, anchor => frame.response(anchor.member))
    for at, response in take responses {
      invariant bent(frame, start, coded.anchors[..done + at]) == recovered

      recovered.pin(anchors[at], response)
    }

    done += anchors.size
  }

  recovered.points
}

fn unplaced(count: Size) -> List<Point> { List.filled(count, [0, 0, 0]) }

fn place(piece: Piece, points: [Point], edit placed: [Point]) {
  require points.size == piece.vertices.size
  proved require has_no_repeats(piece.vertices, placed.size)
  claim own_of(piece, placed) == points and differ_only_in(piece, old placed, placed)

  for member, vertex in piece.vertices { placed[vertex] = points[member] }
}
