// What's proved of a whole mesh's code. None of this runs.
part of geometry

// Each piece has the points that its own code gives it, when it hangs from its border.
pub spec fn is_decoding(all_pieces: [Piece], coded: [CodedPiece], points: [Point]) -> Bool {
  coded.size == all_pieces.size
    and every at, piece in all_pieces { is_decoded(piece, coded[at], points) }
}

spec fn is_decoded(piece: Piece, coded: CodedPiece, points: [Point]) -> Bool {
  decodes_to(piece, coded, border_of(piece, points), own_of(piece, points))
}

// Each piece has the code that `fit_piece` chose, going by that piece and its border alone.
pub spec fn is_encoding(
  all_pieces: [Piece],
  coded: [CodedPiece],
  points: [Point],
  originals: [Point],
  radius: Radius,
  goals: [TiltGoal],
) -> Bool {
  coded.size == all_pieces.size and every at, piece in all_pieces {
    is_encoded(piece, coded[at], points, originals, radius, goals.get(at))
  }
}

spec fn is_encoded(
  piece: Piece,
  coded: CodedPiece,
  points: [Point],
  originals: [Point],
  radius: Radius,
  goal: TiltGoal?,
) -> Bool {
  is_chosen(piece, coded, border_of(piece, points), own_of(piece, points), originals, radius, goal)
}

spec fn is_chosen(
  piece: Piece,
  coded: CodedPiece,
  border: [Point],
  own: [Point],
  originals: [Point],
  radius: Radius,
  goal: TiltGoal?,
) -> Bool {
  targets = own_of(piece, originals)
  is_fit(piece, coded, border, own, targets, radius)
    and fitted(piece, targets, border_of(piece, originals), border, radius, goal) is some(found)
    and found.coded == coded
}

fn fitted(
  piece: Piece,
  targets: [Point],
  original_border: [Point],
  border: [Point],
  radius: Radius,
  goal: TiltGoal?,
) -> Fit? {
  fit_piece(piece, targets, original_border, border, radius, goal) catch _ { return none }
}

// Placing a piece disturbs no earlier one, nor the border of any up to the end of its own stage.
proof fn stays_put(all_pieces: [Piece], placing: Int, before: [Point], after: [Point]) {
  require is_cut(all_pieces, before.size), 0 <= placing < all_pieces.size
  require differ_only_in(all_pieces[placing], before, after)
  claim every at in 0..placing {
    own_of(all_pieces[at], after) == own_of(all_pieces[at], before)
  }

  claim every piece in all_pieces {
    if Int(piece.role) <= Int(all_pieces[placing].role) {
      border_of(piece, after) == border_of(piece, before)
    }
  }
}

spec fn differ_only_in(piece: Piece, before: [Point], after: [Point]) -> Bool {
  after.size == before.size
    and every vertex, point in before { lists(piece.vertices, vertex) or after[vertex] == point }
}

// Two codes that agree on the pieces of the first few roles give those pieces the same points, and
// so give the same borders to the next role too.
proof fn decodings_agree(
  all_pieces: [Piece],
  a_code: [CodedPiece],
  b_code: [CodedPiece],
  a: [Point],
  b: [Point],
  roles: Int,
) {
  require is_cut(all_pieces, a.size), b.size == a.size, roles >= 0
  require is_decoding(all_pieces, a_code, a), is_decoding(all_pieces, b_code, b)
  require every at, piece in all_pieces {
    if Int(piece.role) < roles { a_code[at] == b_code[at] }
  }

  decreases roles
  claim every piece in all_pieces {
    if Int(piece.role) < roles {
      every vertex in piece.vertices { a[vertex] == b[vertex] }
    }
  }

  claim every piece in all_pieces {
    if Int(piece.role) <= roles { border_of(piece, a) == border_of(piece, b) }
  }

  if roles > 0 { decodings_agree(all_pieces, a_code, b_code, a, b, roles - 1) }
}
