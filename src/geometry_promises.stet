// The rules on creases and anchors, for a whole mesh as it's decoded. None of this runs.
part of geometry

// Whatever is done to a mesh on one side of its creases, the creases and the other side decode to
// exactly the same points. `is_spared` marks those.
pub proof fn dent_stays_on_its_side(
  triangles: [Triangle],
  creases: [Edge],
  smooth: [Point],
  dented: [Point],
  is_spared: [Bool],
  radius: Radius,
) {
  require smooth.size == is_spared.size, dented.size == is_spared.size
  require ends_at_creases(is_spared, triangles, creases), agree_where(is_spared, smooth, dented)
  claim if pieces.split(is_spared.size, triangles, creases) returns all_pieces
      and encode(all_pieces, smooth, radius) returns smooth_code
      and encode(all_pieces, dented, radius) returns dented_code
      and decode(all_pieces, smooth_code, is_spared.size) returns before
      and decode(all_pieces, dented_code, is_spared.size) returns after {
    agree_where(is_spared, before, after)
  }

  if pieces.split(is_spared.size, triangles, creases) returns all_pieces
      and encode(all_pieces, smooth, radius) returns smooth_code
      and encode(all_pieces, dented, radius) returns dented_code
      and decode(all_pieces, smooth_code, is_spared.size) returns before
      and decode(all_pieces, dented_code, is_spared.size) returns after {
    prove every piece in all_pieces { is_all_or_none(piece, is_spared) } by {
      spared_whole(piece, is_spared, triangles, creases)
    }

    spared_agree(
      all_pieces,
      is_spared,
      smooth,
      dented,
      smooth_code,
      dented_code,
      before,
      after,
      radius,
      3,
    )
  }
}

// The marked vertices include the creases, and only at a crease do they share a triangle with the
// rest.
spec fn ends_at_creases(is_marked: [Bool], triangles: [Triangle], creases: [Edge]) -> Bool {
  every vertex, is_in in is_marked {
    if is_on_crease(vertex, creases) {
      is_in
    } else {
      not is_in or every other, is_also_in in is_marked {
        is_also_in or not share_a_triangle(vertex, other, triangles)
      }
    }
  }
}

spec fn agree_where(is_marked: [Bool], a: [Point], b: [Point]) -> Bool {
  every vertex, is_in in is_marked { not is_in or a.get(vertex) == b.get(vertex) }
}

// The rest are steps toward those.

// If one of the piece's vertices is marked, so are all of them and its border.
spec fn is_all_or_none(piece: Piece, is_marked: [Bool]) -> Bool {
  (every vertex in piece.vertices { is_marked.get(vertex) == false })
    or is_all_marked(piece, is_marked)
}

spec fn is_all_marked(piece: Piece, is_marked: [Bool]) -> Bool {
  (every vertex in piece.vertices { is_marked.get(vertex) == true })
    and every link in piece.border { is_marked.get(link.vertex) == true }
}

proof fn spared_whole(piece: Piece, is_spared: [Bool], triangles: [Triangle], creases: [Edge]) {
  require respects_creases(piece, triangles, creases),
    ends_at_creases(is_spared, triangles, creases)
  require every vertex in piece.vertices { vertex < is_spared.size }
  require every link in piece.border { link.vertex < is_spared.size }
  claim is_all_or_none(piece, is_spared)

  prove every member in 0..piece.vertices.size {
    is_spared[piece.vertices[member]] == is_spared[piece.vertices[0]]
  }
}

// By induction on the roles, since a piece's code depends only on it and on pieces of earlier ones.
proof fn spared_agree(
  all_pieces: [Piece],
  is_spared: [Bool],
  smooth: [Point],
  dented: [Point],
  smooth_code: [CodedPiece],
  dented_code: [CodedPiece],
  before: [Point],
  after: [Point],
  radius: Radius,
  roles: Int,
) {
  require is_cut(all_pieces, is_spared.size), roles >= 0
  require smooth.size == is_spared.size, dented.size == is_spared.size
  require before.size == is_spared.size, after.size == is_spared.size
  require every piece in all_pieces { is_all_or_none(piece, is_spared) }
  require agree_where(is_spared, smooth, dented)
  require is_encoding(all_pieces, smooth_code, before, smooth, radius)
  require is_encoding(all_pieces, dented_code, after, dented, radius)
  decreases roles
  claim every piece in all_pieces {
    if Int(piece.role) < roles {
      every vertex in piece.vertices {
        if is_spared[vertex] { before[vertex] == after[vertex] }
      }
    }
  }

  if roles > 0 {
    spared_agree(
      all_pieces,
      is_spared,
      smooth,
      dented,
      smooth_code,
      dented_code,
      before,
      after,
      radius,
      roles - 1,
    )
    prove every at, piece in all_pieces {
      if Int(piece.role) < roles and is_all_marked(piece, is_spared) {
        own_of(piece, before) == own_of(piece, after)
      }
    } by {
      prove own_of(piece, smooth) == own_of(piece, dented)
      prove border_of(piece, smooth) == border_of(piece, dented)
      prove every link in piece.border { before[link.vertex] == after[link.vertex] }
      prove border_of(piece, before) == border_of(piece, after)
      prove is_encoded(piece, smooth_code[at], before, smooth, radius)
        and is_encoded(piece, dented_code[at], after, dented, radius)
      prove smooth_code[at] == dented_code[at]
    }
  }
}
