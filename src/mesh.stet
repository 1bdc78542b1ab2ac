// A triangle mesh, some of whose edges are marked as creases.
import vectors { Vec3 }

pub type Position = Vec3<F64>

// A place in a mesh's list of positions.
pub type Vertex = u32
pub type Triangle = [Vertex; 3]

// An edge has no direction, so its ends are kept in order.
pub data Edge { low: Vertex, high: Vertex } where low <= high

pub fn Edge.new(a: Vertex, b: Vertex) -> Edge { Edge { low: min(a, b), high: max(a, b) } }

pub data Mesh { positions: List<Position>, triangles: List<Triangle>, creases: List<Edge> = [] }

// Side k runs from corner k to the next corner.
pub fn sides(triangle: Triangle) -> [Edge; 3] {
  [a, b, c] = triangle
  [Edge(a, b), Edge(b, c), Edge(c, a)]
}

// Returns the index of the first crease that doesn't join two different corners of a triangle.
pub fn find_stray_crease(triangles: [Triangle], creases: [Edge]) -> Int? {
  var unseen = Set.of(creases)
  for triangle in triangles {
    for side in sides(triangle) {
      if side.low != side.high { _ = unseen.swap_remove(side) }
    }
  }

  creases.find_where(crease => unseen.has(crease))
}
