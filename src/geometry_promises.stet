// The rules on creases and anchors, for a whole mesh as it's decoded. None of this runs.
// They hold for any goals on tilt, or none. A mesh's goals don't depend on where its vertices are.
part of geometry

// Whatever is done to a mesh on one side of its creases, the creases and the other side decode to
// exactly the same points. `is_spared` marks those.
pub proof fn dent_stays_on_its_side(
  triangles: [Triangle],
  creases: [Edge],
  smooth: [Point],
  dented: [Point],
  is_spared: [Bool],
  radius: Radius,
  goals: [TiltGoal],
) {
  require smooth.size == is_spared.size, dented.size == is_spared.size
  require ends_at_creases(is_spared, triangles, creases), agree_where(is_spared, smooth, dented)
  claim if pieces.split(is_spared.size, triangles, creases) returns all_pieces
      and encode(all_pieces, smooth, radius, goals) returns smooth_code
      and encode(all_pieces, dented, radius, goals) returns dented_code
      and decode(all_pieces, smooth_code, is_spared.size) returns before
      and decode(all_pieces, dented_code, is_spared.size) returns after {
    agree_where(is_spared, before, after)
  }

  if pieces.split(is_spared.size, triangles, creases) returns all_pieces
      and encode(all_pieces, smooth, radius, goals) returns smooth_code
      and encode(all_pieces, dented, radius, goals) returns dented_code
      and decode(all_pieces, smooth_code, is_spared.size) returns before
      and decode(all_pieces, dented_code, is_spared.size) returns after {
    prove every piece in all_pieces { is_all_or_none(piece, is_spared) } by {
      spared_whole(piece, is_spared, triangles, creases)
    }

    spared_agree(
      all_pieces,
      is_spared,
      smooth,
      dented,
      smooth_code,
      dented_code,
      before,
      after,
      radius,
      goals,
      3,
    )
  }
}

// The marked vertices include the creases, and only at a crease do they share a triangle with the
// rest.
spec fn ends_at_creases(is_marked: [Bool], triangles: [Triangle], creases: [Edge]) -> Bool {
  every vertex, is_in in is_marked {
    if is_on_crease(vertex, creases) {
      is_in
    } else {
      not is_in or every other, is_also_in in is_marked {
        is_also_in or not share_a_triangle(vertex, other, triangles)
      }
    }
  }
}

spec fn agree_where(is_marked: [Bool], a: [Point], b: [Point]) -> Bool {
  every vertex, is_in in is_marked { not is_in or a.get(vertex) == b.get(vertex) }
}

// Take the anchors that were chosen, up to any point in each piece's list, and decode with just
// those. If the whole mesh's greatest error is then too great, the next anchor of its piece goes to
// it, or to a vertex that ties with it. If it isn't, there are no more anchors.
pub proof fn next_anchor_goes_to_greatest_error(
  all_pieces: [Piece],
  originals: [Point],
  radius: Radius,
  goals: [TiltGoal],
  so_far: [CodedPiece],
) {
  require is_cut(all_pieces, originals.size), so_far.size == all_pieces.size
  claim if encode(all_pieces, originals, radius, goals) returns coded
      and is_partway(so_far, coded)
      and decode(all_pieces, coded, originals.size) returns _
      and decode(all_pieces, so_far, originals.size) returns points {
    every at, piece in all_pieces {
      next = coded[at].anchors.get(so_far[at].anchors.size)
      is_next(next, piece, originals, points, radius)
    }
  }

  if encode(all_pieces, originals, radius, goals) returns coded
      and is_partway(so_far, coded)
      and decode(all_pieces, coded, originals.size) returns finished
      and decode(all_pieces, so_far, originals.size) returns points {
    decodings_agree(all_pieces, coded, so_far, finished, points, Int(Role.surface))
    prove every at, piece in all_pieces {
      is_next(coded[at].anchors.get(so_far[at].anchors.size), piece, originals, points, radius)
    } by {
      next_in_piece(piece, coded[at], so_far[at], originals, finished, points, radius)
    }
  }
}

spec fn is_partway(so_far: [CodedPiece], coded: [CodedPiece]) -> Bool {
  so_far.size == coded.size and every at, code in so_far {
    code.offsets == coded[at].offsets and code.anchors.is_prefix_of(coded[at].anchors)
  }
}

// A piece has a next anchor just if one of its vertices is too far out. That anchor puts one back
// in its place, and if the piece has the mesh's greatest error, no vertex anywhere is further out.
spec fn is_next(
  next: Anchor?,
  piece: Piece,
  originals: [Point],
  points: [Point],
  radius: Int,
) -> Bool {
  anchor = next else return every vertex in piece.vertices {
    error_at(vertex, originals, points) <= radius * radius
  }

  anchored = piece.vertices.get(anchor.member) else return false
  originals.get(anchored) == anchor.point
    and error_at(anchored, originals, points) > radius * radius
    and if any vertex in piece.vertices { is_furthest_out(vertex, originals, points) } {
      is_furthest_out(anchored, originals, points)
    }
}

spec fn is_furthest_out(vertex: Int, originals: [Point], points: [Point]) -> Bool {
  every other in 0..originals.size {
    error_at(other, originals, points) <= error_at(vertex, originals, points)
  }
}

spec fn error_at(vertex: Int, originals: [Point], points: [Point]) -> Int {
  exact_squared_distance(point_at(originals, vertex), point_at(points, vertex))
}

// Every vertex decodes to within the radius, one on a crease to within half of it, and an anchored
// one to exactly where it was.
pub proof fn vertices_are_held(
  all_pieces: [Piece],
  originals: [Point],
  radius: Radius,
  goals: [TiltGoal],
) {
  require is_cut(all_pieces, originals.size)
  claim if encode(all_pieces, originals, radius, goals) returns coded
      and decode(all_pieces, coded, originals.size) returns points {
    every at, piece in all_pieces { is_held(piece, coded[at], originals, points, radius) }
  }

  if encode(all_pieces, originals, radius, goals) returns coded
      and decode(all_pieces, coded, originals.size) returns points {
    prove every at, piece in all_pieces {
      is_held(piece, coded[at], originals, points, radius)
    } by {
      prove is_encoded(piece, coded[at], points, originals, radius, goals.get(at))
      anchors_are_met(piece, coded[at], border_of(piece, points), own_of(piece, points))
    }
  }
}

spec fn is_held(
  piece: Piece,
  coded: CodedPiece,
  originals: [Point],
  points: [Point],
  radius: Int,
) -> Bool {
  limit = if piece.role is :surface { radius } else { radius / 2 }
  every member, vertex in piece.vertices {
    error_at(vertex, originals, points)
      <= if is_anchored(member, piece, coded) { 0 } else { limit * limit }
  }
}

// The rest are steps toward those.

proof fn next_in_piece(
  piece: Piece,
  coded: CodedPiece,
  so_far: CodedPiece,
  originals: [Point],
  finished: [Point],
  points: [Point],
  radius: Radius,
) {
  require every vertex in piece.vertices { vertex < originals.size }
  require is_fit(
    piece,
    coded,
    border_of(piece, points),
    own_of(piece, finished),
    own_of(piece, originals),
    radius,
  )
  require is_decoded(piece, so_far, points)
  require so_far.offsets == coded.offsets, so_far.anchors.is_prefix_of(coded.anchors)
  claim is_next(coded.anchors.get(so_far.anchors.size), piece, originals, points, radius)

  (targets, own) = (own_of(piece, originals), own_of(piece, points))
  prove every member, vertex in piece.vertices {
    error_at(vertex, originals, points) == exact_squared_distance(targets[member], own[member])
  }
}

// If one of the piece's vertices is marked, so are all of them and its border.
spec fn is_all_or_none(piece: Piece, is_marked: [Bool]) -> Bool {
  (every vertex in piece.vertices { is_marked.get(vertex) == false })
    or is_all_marked(piece, is_marked)
}

spec fn is_all_marked(piece: Piece, is_marked: [Bool]) -> Bool {
  (every vertex in piece.vertices { is_marked.get(vertex) == true })
    and every link in piece.border { is_marked.get(link.vertex) == true }
}

proof fn spared_whole(piece: Piece, is_spared: [Bool], triangles: [Triangle], creases: [Edge]) {
  require respects_creases(piece, triangles, creases),
    ends_at_creases(is_spared, triangles, creases)
  require every vertex in piece.vertices { vertex < is_spared.size }
  require every link in piece.border { link.vertex < is_spared.size }
  claim is_all_or_none(piece, is_spared)

  prove every member in 0..piece.vertices.size {
    is_spared[piece.vertices[member]] == is_spared[piece.vertices[0]]
  }
}

// By induction on the roles, since a piece's code depends only on it and on pieces of earlier ones.
proof fn spared_agree(
  all_pieces: [Piece],
  is_spared: [Bool],
  smooth: [Point],
  dented: [Point],
  smooth_code: [CodedPiece],
  dented_code: [CodedPiece],
  before: [Point],
  after: [Point],
  radius: Radius,
  goals: [TiltGoal],
  roles: Int,
) {
  require is_cut(all_pieces, is_spared.size), roles >= 0
  require smooth.size == is_spared.size, dented.size == is_spared.size
  require before.size == is_spared.size, after.size == is_spared.size
  require every piece in all_pieces { is_all_or_none(piece, is_spared) }
  require agree_where(is_spared, smooth, dented)
  require is_encoding(all_pieces, smooth_code, before, smooth, radius, goals)
  require is_encoding(all_pieces, dented_code, after, dented, radius, goals)
  decreases roles
  claim every piece in all_pieces {
    if Int(piece.role) < roles {
      every vertex in piece.vertices {
        if is_spared[vertex] { before[vertex] == after[vertex] }
      }
    }
  }

  if roles > 0 {
    spared_agree(
      all_pieces,
      is_spared,
      smooth,
      dented,
      smooth_code,
      dented_code,
      before,
      after,
      radius,
      goals,
      roles - 1,
    )
    prove every at, piece in all_pieces {
      if Int(piece.role) < roles and is_all_marked(piece, is_spared) {
        own_of(piece, before) == own_of(piece, after)
      }
    } by {
      prove own_of(piece, smooth) == own_of(piece, dented)
      prove border_of(piece, smooth) == border_of(piece, dented)
      prove every link in piece.border { before[link.vertex] == after[link.vertex] }
      prove border_of(piece, before) == border_of(piece, after)
    }
  }
}
