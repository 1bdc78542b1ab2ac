// Meshes that several modules' tests use.
import random
import vectors { vec3 }
import ./grid { Grid, Point, Tolerance }
import ./mesh { Edge, Mesh, Vertex }
import ./pieces { Piece }
import ./sample

// A dome with a side of about 100, whose vertices are unevenly spaced, as a scan's are.
pub fn uneven_dome(cells: Size, seed: Int = 1) -> Mesh {
  var rng = random.new(u64(seed))
  sample.sheet(cells, cells, (across, up) => {
    x = 100.0 * (across + 0.3 * rng.float() / F64(cells))
    y = 100.0 * (up + 0.3 * rng.float() / F64(cells))
    vec3(x, y, -((x - 50.0).powi(2) + (y - 40.0).powi(2)) / 300.0)
  })
}

// The same, with a crease across its middle row.
pub fn creased_dome(cells: Size, seed: Int = 1) -> Mesh {
  Mesh { ..uneven_dome(cells, seed), creases: sample.row_edges(cells, cells / 2) }
}

// Ways to lay creases on a sheet. The last four cut nothing off.
pub type Layout = across | hem | tee | cross | ring | spoked_ring | plain | rim | half | stub

// Returns the creases for a square sheet, whose `cells` is a multiple of 4.
pub fn creases_for(layout: Layout, cells: Size) -> List<Edge> {
  (near, middle, far) = (cells / 4, cells / 2, 3 * cells / 4)
  across = path(cells, [(0, middle), (cells, middle)])
  ring = path(cells, [(near, near), (far, near), (far, far), (near, far), (near, near)])
  match layout {
    :across => across
    :hem => across + path(cells, [(0, middle + 1), (cells, middle + 1)])
    :tee => across + path(cells, [(middle, 0), (middle, middle)])
    :cross => across + path(cells, [(middle, 0), (middle, cells)])
    :ring => ring
    :spoked_ring => ring + path(cells, [(0, 0), (near, near)])
    :plain => []
    :rim => path(cells, [(0, 0), (cells, 0)])
    :half => path(cells, [(0, middle), (middle, middle)])
    :stub => path(cells, [(middle, middle), (middle + 1, middle)])
  }
}

// Returns the edges on the way through some stops, each of which is a column and a row.
fn path(cells: Size, stops: [(Int, Int)]) -> List<Edge> {
  var edges = List<Edge>(), here = stops[0]
  for stop in stops {
    while here != stop {
      next = (here.0 + (stop.0 - here.0).sign(), here.1 + (stop.1 - here.1).sign())
      edges.push(Edge(Vertex(here.1 * (cells + 1) + here.0), Vertex(next.1 * (cells + 1) + next.0)))
      here = next
    }
  }

  edges
}

pub fn points_of(whole: Mesh, tolerance: Tolerance) -> List<Point> {
  grid = Grid(tolerance)
  whole.positions.map(position => grid.snap(position) else panic("it's out of reach"))
}

pub fn pieces_of(whole: Mesh) -> List<Piece> {
  pieces.split(whole.positions.size, whole.triangles, whole.creases)
}
