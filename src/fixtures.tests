// Meshes that several modules' tests use.
import random
import vectors { vec3 }
import ./grid { Grid, Point, Tolerance }
import ./measures { Corners, corners_in }
import ./mesh { Edge, Mesh, Position, Triangle, Vertex, sides }
import ./pieces { Piece }
import ./sample

// A dome with a side of about 100, whose vertices are unevenly spaced, as a scan's are.
pub fn uneven_dome(cells: Size, seed: Int = 1) -> Mesh {
  var rng = random.new(u64(seed))
  sample.sheet(cells, cells, (across, up) => {
    x = 100.0 * (across + 0.3 * rng.float() / F64(cells))
    y = 100.0 * (up + 0.3 * rng.float() / F64(cells))
    vec3(x, y, -((x - 50.0).powi(2) + (y - 40.0).powi(2)) / 300.0)
  })
}

// The same, with a crease across its middle row.
pub fn creased_dome(cells: Size, seed: Int = 1) -> Mesh {
  Mesh { ..uneven_dome(cells, seed), creases: sample.row_edges(cells, cells / 2) }
}

// Two planes that meet along the middle row.
pub fn roof(slope: F64) -> Mesh {
  sample.sheet(2, 2, (x, y) => vec3(x, y, -slope * (y - 0.5).abs()))
}

// A triangle on the x axis, with a base of 10 and its peak at this y and z.
pub fn peaked(y: F64, z: F64) -> Corners {
  [vec3(0.0, 0.0, 0.0), vec3(10.0, 0.0, 0.0), vec3(4.0, y, z)]
}

// Two flat doors that face outward, as OBJ text.
pub const upright_doors = "v 0 0 800\nv 1000 0 800\nv 1000 600 800\nv 0 600 800\n"
  + "v 0 0 -800\nv 1000 0 -800\nv 1000 600 -800\nv 0 600 -800\n"
  + "f 1 2 3\nf 1 3 4\nf 5 7 6\nf 5 8 7\n"

pub const leaning_doors = "v 0 800 0\nv 1000 800 0\nv 1000 600 600\nv 0 600 600\n"
  + "v 0 -800 0\nv 1000 -800 0\nv 1000 -600 600\nv 0 -600 600\n"
  + "f 1 3 2\nf 1 4 3\nf 5 6 7\nf 5 7 8\n"

// A flat inner panel, and a skin that bulges to its last vertex.
pub const shut_door = "v 0 0 0\nv 0 1000 0\nv 0 1000 600\nv 0 0 600\nv -40 500 300\n"
  + "f 1 2 3\nf 1 3 4\nf 2 1 5\nf 3 2 5\nf 4 3 5\nf 1 4 5\nl 1 2 3 4 1\n"

// Triangle 1 is 0.004 high, and triangle 3 has no area.
pub const thin_mesh =
  "v 0 0 0\nv 10 0 0\nv 10 10 0\nv 5 -0.004 0\nv 20 0 0\n" + "f 1 4 2\nf 1 2 3\nf 1 2 5\nf 2 5 3\n"

// Ways to lay creases on a sheet. The last four cut nothing off.
pub type Layout = across | hem | tee | cross | ring | spoked_ring | plain | rim | half | stub

// Returns the creases for a square sheet, whose `cells` is a multiple of 4.
pub fn creases_for(layout: Layout, cells: Size) -> List<Edge> {
  (near, middle, far) = (cells / 4, cells / 2, 3 * cells / 4)
  across = path(cells, [(0, middle), (cells, middle)])
  ring = path(cells, [(near, near), (far, near), (far, far), (near, far), (near, near)])
  match layout {
    :across => across
    :hem => across + path(cells, [(0, middle + 1), (cells, middle + 1)])
    :tee => across + path(cells, [(middle, 0), (middle, middle)])
    :cross => across + path(cells, [(middle, 0), (middle, cells)])
    :ring => ring
    :spoked_ring => ring + path(cells, [(0, 0), (near, near)])
    :plain => []
    :rim => path(cells, [(0, 0), (cells, 0)])
    :half => path(cells, [(0, middle), (middle, middle)])
    :stub => path(cells, [(middle, middle), (middle + 1, middle)])
  }
}

// Returns the edges on the way through some stops, each of which is a column and a row.
fn path(cells: Size, stops: [(Int, Int)]) -> List<Edge> {
  var edges = List<Edge>(), here = stops[0]
  for stop in stops {
    while here != stop {
      next = (here.0 + (stop.0 - here.0).sign(), here.1 + (stop.1 - here.1).sign())
      edges.push(Edge(Vertex(here.1 * (cells + 1) + here.0), Vertex(next.1 * (cells + 1) + next.0)))
      here = next
    }
  }

  edges
}

// Gives each triangle three vertices of its own, as an STL file does.
pub fn loose_mesh(all_corners: [Corners]) -> Mesh {
  var loose = Mesh { positions: [], triangles: [] }
  for corners in all_corners {
    first = Vertex(loose.positions.size)
    loose.triangles.push([first, first + 1, first + 2])
    loose.positions.extend(corners)
  }

  loose
}

// Returns a mesh as loose triangles. Each crease is marked on just the last triangle that has it.
pub fn loosened(whole: Mesh) -> Mesh {
  loose = loose_mesh(whole.triangles.map(triangle => corners_in(whole, triangle)))
  var loose_sides = Map<Edge, Edge>()
  for at, triangle in whole.triangles {
    for k, side in sides(triangle) { loose_sides[side] = sides(loose.triangles[at])[k] }
  }

  Mesh { ..loose, creases: whole.creases.map(crease => loose_sides[crease]) }
}

// A slow model of welding. Each later copy is removed, and its triangles and creases use the first.
pub fn slowly_welded(whole: Mesh) -> Mesh {
  var positions = List<Position>()
  for position in whole.positions { _ = positions.push_unique(position) }

  kept = whole.positions.map(position => Vertex(positions.find(position) else panic("it's kept")))
  Mesh {
    positions,
    triangles: whole.triangles.map(([a, b, c]) => [kept[a], kept[b], kept[c]]),
    creases: whole.creases.map(crease => Edge(kept[crease.low], kept[crease.high])),
  }
}

// A generated triangle: three numbers that pick its corners, and whether its first side is a
// crease.
pub type Face = (u8, u8, u8, Bool)

// Returns the triangles and creases of a tangle, in which any vertices may be joined in any way.
pub fn join_up(count: u32, faces: [Face]) -> (List<Triangle>, List<Edge>) {
  var triangles = List<Triangle>(), creases = List<Edge>()
  for (a, b, c, is_creased) in faces {
    triangles.push([a % count, b % count, c % count])
    if is_creased { creases.push(Edge(a % count, b % count)) }
  }

  (triangles, creases)
}

pub fn tangle_of(positions: [Position], faces: [Face]) -> Mesh {
  (triangles, creases) = join_up(u32(positions.size), faces)
  Mesh { positions, triangles, creases }
}

// A tangle whose vertices have few places to be in, so that many are copies. Some of those places
// are very close to each other, and some are written in two ways.
pub fn crowded_tangle(places: [(u8, u8)], faces: [Face]) -> Mesh {
  coordinates = [0.0, -0.0, 1e-9, 3.7, -3.7, 41.3]
  positions =
    places.map(((a, b)) => vec3(coordinates[a % 6], coordinates[b % 4], coordinates[b / 4 % 3]))
  tangle_of([vec3(0.0, 0.0, 0.0)] + positions, faces)
}

pub fn points_of(whole: Mesh, tolerance: Tolerance) -> List<Point> {
  grid = Grid(tolerance)
  whole.positions.map(position => grid.snap(position) else panic("it's out of reach"))
}

pub fn pieces_of(whole: Mesh) -> List<Piece> {
  pieces.split(whole.positions.size, whole.triangles, whole.creases)
}
