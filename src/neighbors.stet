// Decides which vertices each vertex is averaged with. The solver only smooths along these links,
// so this is where creases take effect.
import ./mesh { Edge, Triangle, Vertex, sides }

// The decoder places vertices in this order.
pub type Role =
  | junction  // Three or more crease edges meet here, so following one would cross another.
  | crease    // This is on a crease, and is only averaged along it.
  | surface   // This is averaged with all of its neighbors, including any on a crease.

pub data Neighborhood { role: Role, neighbors: List<Vertex> }

// Returns each vertex's neighborhood.
pub fn find(vertex_count: Size, triangles: [Triangle], creases: [Edge]) -> List<Neighborhood> {
  claim result.size == vertex_count

  // Each vertex has the role that its creases call for, and only the neighbors that its role
  // allows. So nothing reaches either end of a crease edge, except along another one.
  claim every vertex, found in result {
    suits(found.role, vertex, creases) and every neighbor in found.neighbors {
      may_average(found.role, vertex, neighbor, triangles, creases)
    }
  }

  claim are_consistent(result)

  by_any_edge = joined_by(all_sides(triangles), vertex_count)
  by_crease = joined_by(creases, vertex_count)
  List.filled_by(vertex_count, vertex => match by_crease[vertex].size {
    0 => Neighborhood { role: :surface, neighbors: by_any_edge[vertex] }
    1 | 2 => Neighborhood { role: :crease, neighbors: by_crease[vertex] }
    else => Neighborhood { role: :junction, neighbors: [] }
  })
}

// Only a vertex that's on no crease is part of a surface, and a run of crease never forks.
pub spec fn suits(role: Role, vertex: Int, creases: [Edge]) -> Bool {
  match role {
    :junction => is_on_crease(vertex, creases)
    :crease => is_on_crease(vertex, creases) and not forks_at(vertex, creases)
    :surface => not is_on_crease(vertex, creases)
  }
}

pub spec fn is_on_crease(vertex: Int, creases: [Edge]) -> Bool {
  any crease in creases {
    crease.low != crease.high and (crease.low == vertex or crease.high == vertex)
  }
}

spec fn forks_at(vertex: Int, creases: [Edge]) -> Bool {
  any a: Vertex {
    any b: Vertex {
      any c: Vertex {
        a < b < c
          and leads_to(vertex, a, creases)
          and leads_to(vertex, b, creases)
          and leads_to(vertex, c, creases)
      }
    }
  }
}

spec fn leads_to(vertex: Int, other: Int, edges: [Edge]) -> Bool {
  other != vertex and are_joined(vertex, other, edges)
}

pub spec fn may_average(
  role: Role,
  vertex: Int,
  other: Int,
  triangles: [Triangle],
  creases: [Edge],
) -> Bool {
  match role {
    :junction => false
    :crease => are_joined(vertex, other, creases)
    :surface => share_a_triangle(vertex, other, triangles)
  }
}

pub spec fn share_a_triangle(a: Int, b: Int, triangles: [Triangle]) -> Bool {
  any triangle in triangles { is_corner(a, triangle) and is_corner(b, triangle) }
}

spec fn is_corner(vertex: Int, triangle: Triangle) -> Bool {
  vertex == triangle[0] or vertex == triangle[1] or vertex == triangle[2]
}

// A vertex's neighbor either has an earlier role, or has the same one and lists the vertex in turn.
pub spec fn are_consistent(neighborhoods: [Neighborhood]) -> Bool {
  every vertex, own in neighborhoods {
    every neighbor in own.neighbors {
      neighbor < neighborhoods.size
        and Int(neighborhoods[neighbor].role) <= Int(own.role)
        and if neighborhoods[neighbor].role == own.role {
          lists(neighborhoods[neighbor].neighbors, vertex)
        }
    }
  }
}

pub spec fn lists(vertices: [Vertex], vertex: Int) -> Bool {
  any other in vertices { other == vertex }
}

spec fn only_follows(vertex: Int, neighbors: [Vertex], edges: [Edge]) -> Bool {
  every neighbor in neighbors { are_joined(vertex, neighbor, edges) }
}

spec fn are_joined(a: Int, b: Int, edges: [Edge]) -> Bool {
  any edge in edges { edge.low == min(a, b) and edge.high == max(a, b) }
}

fn all_sides(triangles: [Triangle]) -> List<Edge> {
  claim every edge in result { share_a_triangle(edge.low, edge.high, triangles) }

  var edges = List<Edge>()
  for triangle in triangles { edges.extend(sides(triangle)) }
  edges
}

// Lists, for each vertex, the other vertices that one of `edges` joins it to.
fn joined_by(edges: [Edge], vertex_count: Size) -> List<List<Vertex>> {
  claim result.size == vertex_count
  claim every vertex, others in result { only_follows(vertex, others, edges) }
  claim every edge in edges { ends_are_listed(edge, result) }
  claim is_mutual(result)

  var joined = List.filled(vertex_count, List<Vertex>())
  for edge in edges {
    invariant joined.size == vertex_count and is_mutual(joined)

    if edge.low == edge.high { continue }

    // Searching the shorter list keeps the hub of a large fan from taking quadratic time.
    is_known = if joined[edge.low].size < joined[edge.high].size {
      joined[edge.low].has(edge.high)
    } else {
      joined[edge.high].has(edge.low)
    }

    if not is_known {
      joined[edge.low].push(edge.high)
      joined[edge.high].push(edge.low)
    }
  }

  joined
}

spec fn ends_are_listed(edge: Edge, joined: [List<Vertex>]) -> Bool {
  edge.low == edge.high
    or (edge.high < joined.size
      and lists(joined[edge.low], edge.high)
      and lists(joined[edge.high], edge.low))
}

spec fn is_mutual(joined: [List<Vertex>]) -> Bool {
  every vertex, others in joined {
    every other in others {
      other != vertex and other < joined.size and lists(joined[other], vertex)
    }
  }
}
