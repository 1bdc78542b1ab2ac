// Cuts a mesh at its creases, into pieces that are coded separately.
import ./mesh { Edge, Triangle, Vertex }
import ./neighbors { Neighborhood, Role }

// A place in one piece's list of vertices.
pub type Member = u32

// A junction, a run of crease, or a patch of surface. Its members are all connected.
pub data Piece {
  role: Role,
  vertices: List<Vertex>,
  links: List<List<Member>>,  // For each member, the members that it's averaged with.
  border: List<BorderLink>,
}

// Says that a member is also averaged with a vertex of an earlier piece, which it can't move.
pub data BorderLink { member: Member, vertex: Vertex }

// Offsets say nothing about where a piece with no border is, so it needs an anchor from the start.
pub fn Piece.is_loose(self) -> Bool { @border.is_empty() }

// Returns junctions, then creases, then surfaces, so that each piece comes after its border.
pub fn split(vertex_count: Size, triangles: [Triangle], creases: [Edge]) -> List<Piece> {
  neighborhoods = neighbors.find(vertex_count, triangles, creases)
  var found = List<Piece>(), members: List<Member?> = List.filled(vertex_count, none)
  for role in Role.all {
    for vertex, neighborhood in neighborhoods {
      if neighborhood.role == role and members[vertex] is none {
        found.push(grow_piece(Vertex(vertex), neighborhoods, edit members))
      }
    }
  }

  found
}

// Numbers the members breadth first, which keeps neighbors close in memory whatever order the mesh
// lists them in. `members` has the number of each vertex that some piece has reached.
fn grow_piece(first: Vertex, neighborhoods: [Neighborhood], edit members: [Member?]) -> Piece {
  var piece = Piece { role: neighborhoods[first].role, vertices: [first], links: [], border: [] }
  members[first] = 0
  while piece.links.size < piece.vertices.size {
    member = Member(piece.links.size)
    var links = List<Member>()
    for vertex in neighborhoods[piece.vertices[member]].neighbors {
      if neighborhoods[vertex].role != piece.role {
        piece.border.push(BorderLink { member, vertex })
      } else if members[vertex] is some(known) {
        links.push(known)
      } else {
        added = Member(piece.vertices.size)
        piece.vertices.push(vertex)
        members[vertex] = added
        links.push(added)
      }
    }

    piece.links.push(links)
  }

  piece
}
