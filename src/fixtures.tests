// Meshes that several modules' tests use.
import random
import vectors { vec3 }
import ./grid { Grid, Point, Tolerance }
import ./mesh { Mesh }
import ./pieces { Piece }
import ./sample

// A dome with a side of about 100, whose vertices are unevenly spaced, as a scan's are.
pub fn uneven_dome(cells: Size, seed: Int = 1) -> Mesh {
  var rng = random.new(u64(seed))
  sample.sheet(cells, cells, (across, up) => {
    x = 100.0 * (across + 0.3 * rng.float() / F64(cells))
    y = 100.0 * (up + 0.3 * rng.float() / F64(cells))
    vec3(x, y, -((x - 50.0).powi(2) + (y - 40.0).powi(2)) / 300.0)
  })
}

// The same, with a crease across its middle row.
pub fn creased_dome(cells: Size, seed: Int = 1) -> Mesh {
  Mesh { ..uneven_dome(cells, seed), creases: sample.row_edges(cells, cells / 2) }
}

pub fn points_of(whole: Mesh, tolerance: Tolerance) -> List<Point> {
  grid = Grid(tolerance)
  whole.positions.map(position => grid.snap(position) else panic("it's out of reach"))
}

pub fn pieces_of(whole: Mesh) -> List<Piece> {
  pieces.split(whole.positions.size, whole.triangles, whole.creases)
}
