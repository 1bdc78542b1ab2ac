// Finds the vertices that are copies of one point, as those along a seam between patches are. The
// coder works on the welded mesh, which has one vertex for each place, so a seam can't open.
import ./mesh { Edge, Mesh, Position, Triangle, Vertex }

// A vertex of the welded mesh. Places are numbered in the order of their first copies.
pub type Place = u32

pub type Welding {
  pub readonly places: List<Place> = [],         // For each vertex, its place.
  pub readonly first_copies: List<Vertex> = [],  // For each place, the first vertex that's there.
}
  claim every place in @places { place < @first_copies.size }
  claim every place, first in @first_copies { first < @places.size and @places[first] == place }

pub fn Welding.new(positions: [Position]) -> Welding {
  // Two vertices share a place just if their coordinates are equal. A NaN, which the reader
  // refuses, isn't even equal to itself.
  claim result.places.size == positions.size
  claim every a, here in positions {
    every b, there in positions {
      if here == here { (result.places[a] == result.places[b]) == (here == there) }
    }
  }

  var welding = Welding {}, found = Map<PlaceKey, Place>()
  for at, position in positions {
    invariant welding.places.size == at
    invariant every done, place in welding.places { found.get(key_of(positions[done])) == place }
    invariant every key, place in found {
      place < welding.first_copies.size and key_of(positions[welding.first_copies[place]]) == key
    }

    welding.add(found.get_or_insert(key_of(position), Place(welding.first_copies.size)))
  }

  welding
}

type PlaceKey = (u64, u64, u64)

fn key_of(position: Position) -> PlaceKey {
  (number_key(position.x), number_key(position.y), number_key(position.z))
}

// Zero and minus zero are equal, though their bits differ.
fn number_key(number: F64) -> u64 {
  if number == 0.0 { 0 } else { number.bits() }
}

// Gives each vertex a place of its own.
pub fn Welding.apart(vertex_count: Size) -> Welding {
  var welding = Welding {}
  for vertex in 0..vertex_count { welding.add(Place(vertex)) }
  welding
}

// Adds a vertex, at a place that's known or else at the next one.
pub fn Welding.add(edit self, place: Place) {
  require place <= @first_copies.size

  vertex = Vertex(@places.size)
  if place == @first_copies.size { @first_copies.push(vertex) }
  @places.push(place)
}

pub fn Welding.has_copies(self) -> Bool { @first_copies.size < @places.size }

// Removes each later copy, and has its triangles and creases use the first.
pub fn Welding.weld(self, whole: Mesh) -> Mesh {
  Mesh {
    positions: @first_copies.map(vertex => whole.positions[vertex]),
    triangles: @weld_triangles(whole.triangles),
    creases: @weld_creases(whole.creases),
  }
}

pub fn Welding.weld_triangles(self, triangles: [Triangle]) -> List<Triangle> {
  claim result.size == triangles.size and every at, triangle in triangles {
    every corner, vertex in triangle { result[at][corner] == @places[vertex] }
  }

  triangles.map(([a, b, c]) => [@places[a], @places[b], @places[c]])
}

pub fn Welding.weld_creases(self, creases: [Edge]) -> List<Edge> {
  creases.map(crease => Edge(@places[crease.low], @places[crease.high]))
}

// Whichever copies a crease is marked on, the welded mesh has it between any copies of its ends.
pub proof fn crease_holds_for_every_copy(positions: [Position], creases: [Edge], a: Size, b: Size) {
  require a < positions.size, b < positions.size
  require every crease in creases { crease.high < positions.size }
  claim if Welding(positions) returns welding and welding.weld_creases(creases) returns welded {
    welded.size == creases.size and every at, crease in creases {
      if positions[a] == positions[crease.low] and positions[b] == positions[crease.high] {
        welded[at] == Edge(welding.places[a], welding.places[b])
      }
    }
  }
}
