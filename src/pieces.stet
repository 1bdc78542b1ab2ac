// Cuts a mesh at its creases, into pieces that are coded separately.
part piece_rules

import ./grid { Point }
import ./mesh { Edge, Triangle, Vertex }
import ./neighbors { Neighborhood, Role, are_consistent, lists, may_average, suits }

// A place in one piece's list of vertices.
pub type Member = u32

// A junction, a run of crease, or a patch of surface. Its members are all connected.
pub data Piece {
  role: Role,
  vertices: List<Vertex>,
  links: List<List<Member>>,  // For each member, the members that it's averaged with.
  border: List<BorderLink>,
}

// Says that a member is also averaged with a vertex of an earlier piece, which it can't move.
pub data BorderLink { member: Member, vertex: Vertex }

// Offsets say nothing about where a piece with no border is, so it needs an anchor from the start.
pub fn Piece.is_loose(self) -> Bool { @border.is_empty() }

// Given a point for each vertex of the mesh, these return those of the piece's members, and those
// at the far ends of its border links. They're all that the piece's coder and decoder get to see.
pub fn Piece.own_points(self, points: [Point]) -> List<Point> {
  claim result == own_of(self, points)

  @vertices.map(vertex => points[vertex])
}

pub fn Piece.border_points(self, points: [Point]) -> List<Point> {
  claim result == border_of(self, points)

  @border.map(link => points[link.vertex])
}

// Returns junctions, then creases, then surfaces, so that each piece comes after its border.
pub fn split(vertex_count: Size, triangles: [Triangle], creases: [Edge]) -> List<Piece> {
  claim is_cut(result, vertex_count)

  // No piece reaches across a crease, and nor does any average that the solver is given.
  claim every piece in result { respects_creases(piece, triangles, creases) }

  neighborhoods = neighbors.find(vertex_count, triangles, creases)
  var found = List<Piece>(), members: List<Member?> = List.filled(vertex_count, none)
  for stage, role in Role.all {
    invariant accounts_for(found, members, neighborhoods)
    invariant every piece in found { Int(piece.role) < stage }
    invariant every other, neighborhood in neighborhoods {
      if Int(neighborhood.role) < stage { members[other] is not none }
    }

    for vertex, neighborhood in neighborhoods {
      invariant accounts_for(found, members, neighborhoods)
      invariant every other, its in neighborhoods {
        if Int(its.role) < Int(role) or (its.role == role and other < vertex) {
          members[other] is not none
        }
      }

      if neighborhood.role == role and members[vertex] is none {
        found.push(grow_piece(Vertex(vertex), neighborhoods, edit members))
      }
    }
  }

  found
}

// Numbers the members breadth first, which keeps neighbors close in memory whatever order the mesh
// lists them in. `members` has the number of each vertex that some piece has reached.
fn grow_piece(first: Vertex, neighborhoods: [Neighborhood], edit members: [Member?]) -> Piece {
  proved require members.size == neighborhoods.size
    and first < members.size
    and members[first] is none
  proved require are_consistent(neighborhoods) and is_closed(members, neighborhoods)
  claim result.role == neighborhoods[first].role and members[first] is not none
  claim is_numbered(result, old members, members, neighborhoods)
    and is_closed(members, neighborhoods)
  claim result.links.size == result.vertices.size and follows(result, neighborhoods)

  spec before = members
  var piece = Piece { role: neighborhoods[first].role, vertices: [first], links: [], border: [] }
  members[first] = 0
  while piece.links.size < piece.vertices.size {
    invariant is_numbered(piece, before, members, neighborhoods)
    invariant follows(piece, neighborhoods)

    member = Member(piece.links.size)
    var links = List<Member>()
    around = neighborhoods[piece.vertices[member]].neighbors
    for at, vertex in around {
      invariant every done in 0..piece.links.size {
        is_closed_at(piece.vertices[done], members, neighborhoods)
      }

      invariant every seen in around[..at] {
        neighborhoods[seen].role != piece.role or members[seen] is not none
      }

      if neighborhoods[vertex].role != piece.role {
        piece.border.push(BorderLink { member, vertex })
      } else if members[vertex] is some(known) {
        links.push(known)
      } else {
        added = Member(piece.vertices.size)
        piece.vertices.push(vertex)
        members[vertex] = added
        links.push(added)
      }
    }

    piece.links.push(links)
  }

  piece
}
