// What's proved of the pieces. None of this runs.
part of pieces

// Each vertex is in exactly one piece, and each piece comes after those that its border is in.
pub spec fn is_cut(all_pieces: [Piece], vertex_count: Int) -> Bool {
  are_apart(all_pieces, vertex_count)
    and (every vertex in 0..vertex_count {
      any piece in all_pieces { lists(piece.vertices, vertex) }
    })
    and every piece in all_pieces {
      every link in piece.border {
        link.vertex < vertex_count and every other in all_pieces {
          if lists(other.vertices, link.vertex) { Int(other.role) < Int(piece.role) }
        }
      }
    }
}

// They're in order of their roles, and no vertex is listed twice.
pub spec fn are_apart(all_pieces: [Piece], vertex_count: Int) -> Bool {
  every at, piece in all_pieces {
    has_no_repeats(piece.vertices, vertex_count) and every earlier in 0..at {
      Int(all_pieces[earlier].role) <= Int(piece.role)
        and every vertex in piece.vertices { not lists(all_pieces[earlier].vertices, vertex) }
    }
  }
}

pub spec fn has_no_repeats(vertices: [Vertex], vertex_count: Int) -> Bool {
  every member, vertex in vertices {
    vertex < vertex_count and every earlier in 0..member { vertices[earlier] != vertex }
  }
}

// A surface has no vertex on a crease, and hangs together without any, so it ends where it meets
// one. A run of crease ends at a junction, and is only averaged along crease edges.
pub spec fn respects_creases(piece: Piece, triangles: [Triangle], creases: [Edge]) -> Bool {
  (role, vertices) = (piece.role, piece.vertices)
  piece.links.size == vertices.size
    and (every vertex in vertices { suits(role, vertex, creases) })
    and (every member in 1..vertices.size {
      any earlier in 0..member {
        may_average(role, vertices[earlier], vertices[member], triangles, creases)
      }
    })
    and (every member, links in piece.links {
      every link in links {
        link < vertices.size
          and may_average(role, vertices[member], vertices[link], triangles, creases)
      }
    })
    and every link in piece.border {
      link.member < vertices.size
        and may_average(role, vertices[link.member], link.vertex, triangles, creases)
    }
}

pub spec fn own_of(piece: Piece, points: [Point]) -> [Point] {
  piece.vertices.map(vertex => point_at(points, vertex))
}

pub spec fn border_of(piece: Piece, points: [Point]) -> [Point] {
  piece.border.map(link => point_at(points, link.vertex))
}

pub spec fn point_at(points: [Point], vertex: Int) -> Point { points.get(vertex) else [0, 0, 0] }

// The rest says how far `split` has got.

// The piece is connected by neighbors, and all of its links so far are to neighbors.
spec fn follows(piece: Piece, neighborhoods: [Neighborhood]) -> Bool {
  vertices = piece.vertices
  piece.links.size <= vertices.size
    and (every vertex in vertices {
      vertex < neighborhoods.size and neighborhoods[vertex].role == piece.role
    })
    and (every member in 1..vertices.size {
      any earlier in 0..member {
        lists(neighborhoods[vertices[earlier]].neighbors, vertices[member])
      }
    })
    and (every member, links in piece.links {
      every link in links {
        link < vertices.size and lists(neighborhoods[vertices[member]].neighbors, vertices[link])
      }
    })
    and every link in piece.border {
      link.member < vertices.size
        and lists(neighborhoods[vertices[link.member]].neighbors, link.vertex)
        and link.vertex < neighborhoods.size
        and Int(neighborhoods[link.vertex].role) < Int(piece.role)
    }
}

// `members` differs from `before` just by numbering the piece's vertices, which had no numbers.
spec fn is_numbered(
  piece: Piece,
  before: [Member?],
  members: [Member?],
  neighborhoods: [Neighborhood],
) -> Bool {
  members.size == neighborhoods.size
    and before.size == members.size
    and (every member, vertex in piece.vertices {
      vertex < members.size
        and before[vertex] is none
        and members[vertex] is some(number)
        and number == member
    })
    and every vertex, number in members {
      number == before[vertex]
        or (number is some(member)
          and member < piece.vertices.size
          and piece.vertices[member] == vertex)
    }
}

// No piece has stopped short of a neighbor that has its role.
spec fn is_closed(members: [Member?], neighborhoods: [Neighborhood]) -> Bool {
  every vertex, number in members {
    number is none or is_closed_at(vertex, members, neighborhoods)
  }
}

spec fn is_closed_at(vertex: Int, members: [Member?], neighborhoods: [Neighborhood]) -> Bool {
  0 <= vertex < neighborhoods.size and every other in neighborhoods[vertex].neighbors {
    other < neighborhoods.size
      and other < members.size
      and (neighborhoods[other].role != neighborhoods[vertex].role or members[other] is not none)
  }
}

// The vertices that have numbers are just those of the pieces found so far.
spec fn accounts_for(found: [Piece], members: [Member?], neighborhoods: [Neighborhood]) -> Bool {
  members.size == neighborhoods.size
    and is_closed(members, neighborhoods)
    and are_apart(found, members.size)
    and (every piece in found {
      piece.links.size == piece.vertices.size
        and follows(piece, neighborhoods)
        and every vertex in piece.vertices { members[vertex] is not none }
    })
    and every vertex, number in members {
      number is none or any piece in found { lists(piece.vertices, vertex) }
    }
}
