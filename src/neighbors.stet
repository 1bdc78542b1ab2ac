// Decides which vertices each vertex is averaged with. The solver only smooths along these links,
// so this is where creases take effect.
import ./mesh { Edge, Triangle, Vertex, sides }

// The decoder places vertices in this order.
pub type Role =
  | junction  // Three or more crease edges meet here, so following one would cross another.
  | crease    // This is on a crease, and is only averaged along it.
  | surface   // This is averaged with all of its neighbors, including any on a crease.

pub data Neighborhood { role: Role, neighbors: List<Vertex> }

// Returns each vertex's neighborhood.
pub fn find(vertex_count: Size, triangles: [Triangle], creases: [Edge]) -> List<Neighborhood> {
  claim result.size == vertex_count

  // Nothing reaches either end of a crease edge, except along another one.
  claim every crease in creases {
    if crease.low != crease.high {
      only_follows(crease.low, result[crease.low].neighbors, creases)
        and only_follows(crease.high, result[crease.high].neighbors, creases)
    }
  }

  var edges = List<Edge>()
  for triangle in triangles { edges.extend(sides(triangle)) }

  by_any_edge = joined_by(edges, vertex_count)
  by_crease = joined_by(creases, vertex_count)
  List.filled_by(vertex_count, vertex => match by_crease[vertex].size {
    0 => Neighborhood { role: :surface, neighbors: by_any_edge[vertex] }
    1 | 2 => Neighborhood { role: :crease, neighbors: by_crease[vertex] }
    else => Neighborhood { role: :junction, neighbors: [] }
  })
}

spec fn only_follows(vertex: Int, neighbors: [Vertex], edges: [Edge]) -> Bool {
  every neighbor in neighbors { are_joined(vertex, neighbor, edges) }
}

spec fn are_joined(a: Int, b: Int, edges: [Edge]) -> Bool {
  any edge in edges { edge.low == min(a, b) and edge.high == max(a, b) }
}

// Lists, for each vertex, the other vertices that one of `edges` joins it to.
fn joined_by(edges: [Edge], vertex_count: Size) -> List<List<Vertex>> {
  claim result.size == vertex_count
  claim every vertex, others in result { only_follows(vertex, others, edges) }
  claim every edge in edges { ends_have_neighbors(edge, result) }

  var joined = List.filled(vertex_count, List<Vertex>())
  for edge in edges {
    if edge.low == edge.high { continue }

    // Searching the shorter list keeps the hub of a large fan from taking quadratic time.
    is_known = if joined[edge.low].size < joined[edge.high].size {
      joined[edge.low].has(edge.high)
    } else {
      joined[edge.high].has(edge.low)
    }

    if not is_known {
      joined[edge.low].push(edge.high)
      joined[edge.high].push(edge.low)
    }
  }

  joined
}

spec fn ends_have_neighbors(edge: Edge, joined: [List<Vertex>]) -> Bool {
  edge.low == edge.high
    or (edge.high < joined.size and joined[edge.low].size > 0 and joined[edge.high].size > 0)
}
