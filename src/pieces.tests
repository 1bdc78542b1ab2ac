import vectors { vec3 }
import ./mesh { sides }
import ./sample

// Its vertices are 0 1 2 on the bottom row, 3 4 5 in the middle and 6 7 8 on top.
fn split_square(creases: [Edge]) -> List<(Role, List<Vertex>)> {
  square = sample.sheet(2, 2, (x, y) => vec3(x, y, 0.0))
  split(9, square.triangles, creases).map(piece => (piece.role, piece.vertices.sorted()))
}

test "a crease cuts a sheet in two" {
  expect split_square([]) == [(:surface, [0, 1, 2, 3, 4, 5, 6, 7, 8])]
  expect split_square([Edge(3, 4), Edge(4, 5)])
    == [(:crease, [3, 4, 5]), (:surface, [0, 1, 2]), (:surface, [6, 7, 8])]
}

test "creases that cross cut each other" {
  found = split_square([Edge(3, 4), Edge(4, 5), Edge(1, 4), Edge(4, 7)])
  expect found.size == 9
  expect found[0] == (:junction, [4])
}

test "marking an edge twice doesn't make a junction" {
  expect split_square([Edge(3, 4), Edge(4, 5), Edge(5, 4)])
    == split_square([Edge(3, 4), Edge(4, 5)])
}

type SmallVertex = u32 where it < 8

test "each vertex is in one piece, and is averaged with just the vertices that it should be" (
  faces: List<(SmallVertex, SmallVertex, SmallVertex, Bool)>,
) {
  triangles: List<Triangle> = faces.map(((a, b, c, _)) => [Vertex(a), Vertex(b), Vertex(c)])
  creases =
    faces.filter(((a, b, _, is_creased)) => is_creased and a != b).map(((a, b, _, _)) => Edge(a, b))
  everyone = List.filled_by(8, vertex => Vertex(vertex))

  var placed = List<Vertex>()
  for piece in split(8, triangles, creases) {
    for member, vertex in piece.vertices {
      others = everyone.filter(other => other != vertex)
      along = others.filter(other => creases.has(Edge(vertex, other)))
      around = others.filter(other => triangles.any(t => sides(t).has(Edge(vertex, other))))
      expected = if along.is_empty() { around } else if along.size <= 2 { along } else { [] }

      inside = piece.links[member].map(link => piece.vertices[link])
      outside = piece.border.filter(link => link.member == member).map(link => link.vertex)
      expect (inside + outside).sorted() == expected
      expect outside.all(other => placed.has(other))
    }

    placed.extend(piece.vertices)
  }

  expect placed.sorted() == everyone
}
