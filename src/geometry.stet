// Codes the points of a whole mesh. Pieces that have the same role don't border on each other, so
// they're worked on side by side.
import parallel
import ./fit { CodedPiece, bent, decodes_to, fit_piece }
import ./grid { Point, Radius }
import ./pieces { Piece }
import ./shape { Frame }

// How many anchors' responses the decoder works out side by side, and so holds in memory.
const responses_at_once = 8

// Returns a code for each piece, from which every point decodes to within `radius` of its original.
pub fn encode(all_pieces: [Piece], originals: [Point], radius: Radius) -> List<CodedPiece> {
  var coded = List<CodedPiece>(), placed = unplaced(originals.size)
  for stage in all_pieces.chunks_by(piece => piece.role) {
    fits = parallel.map(stage, piece => {
      (targets, original_border) = (piece.own_points(originals), piece.border_points(originals))
      fit_piece(piece, targets, original_border, piece.border_points(placed), radius)
    })

    for at, fitted in take fits {
      place(stage[at], fitted.points, edit placed)
      coded.push(fitted.coded)
    }
  }

  coded
}

pub fn decode(all_pieces: [Piece], coded: [CodedPiece]) -> List<Point> {
  var placed = unplaced(all_pieces.sum(piece => piece.vertices.size)), done = 0
  for stage in all_pieces.chunks_by(piece => piece.role) {
    decoded = parallel.filled_by(stage.size, at => {
      decode_piece(stage[at], coded[done + at], stage[at].border_points(placed))
    })

    for at, points in decoded { place(stage[at], points, edit placed) }
    done += stage.size
  }

  placed
}

fn decode_piece(piece: Piece, coded: CodedPiece, border: [Point]) -> List<Point> {
  claim if succeeds { decodes_to(piece, coded, border, result) }

  // Every anchor is met exactly.
  claim if succeeds and coded.offsets.first_anchor is some(point) { result.get(0) == point }
  claim if succeeds {
    every anchor in coded.anchors { result.get(anchor.member) == anchor.point }
  }

  frame = Frame(piece)
  var recovered = frame.recover(coded.offsets, border)
  spec start = recovered
  var done = 0
  while done < coded.anchors.size {
    invariant 0 <= done <= coded.anchors.size and recovered.first_anchor == start.first_anchor
    invariant bent(frame, start, coded.anchors[..done]) == recovered
    invariant recovered.anchors() == coded.anchors[..done]

    anchors = coded.anchors[done..].first_items(responses_at_once)
    responses = parallel.map(anchors, anchor => frame.response(anchor.member))
    for at, response in take responses {
      invariant recovered.first_anchor == start.first_anchor
      invariant bent(frame, start, coded.anchors[..done + at]) == recovered
      invariant recovered.anchors() == coded.anchors[..done + at]

      recovered.pin(anchors[at], response)
    }

    done += anchors.size
  }

  recovered.points
}

fn unplaced(count: Size) -> List<Point> { List.filled(count, [0, 0, 0]) }

fn place(piece: Piece, points: [Point], edit placed: [Point]) {
  for member, vertex in piece.vertices { placed[vertex] = points[member] }
}
