// Meshes to try the coder on.
import math { pi }
import vectors { vec3 }
import ./mesh { Edge, Mesh, Position, Vertex }

// Returns a grid of `columns` by `rows` cells, with two triangles in each and its vertices listed
// row by row. `place` is given both of a vertex's grid coordinates, scaled to run from 0 to 1.
pub fn sheet(columns: Size, rows: Size, place: fn(F64, F64) -> Position) -> Mesh {
  require columns > 0, rows > 0

  var built = Mesh { positions: [], triangles: [] }
  for row in 0..=rows {
    for column in 0..=columns {
      here = Vertex(built.positions.size)
      built.positions.push(place(F64(column) / F64(columns), F64(row) / F64(rows)))
      if row == rows or column == columns { continue }
      above = Vertex(here + columns + 1)
      built.triangles.push([here, here + 1, above + 1])
      built.triangles.push([here, above + 1, above])
    }
  }

  built
}

// Returns the edges along one row of a sheet's vertices.
pub fn row_edges(columns: Size, row: Size) -> List<Edge> {
  first = row * (columns + 1)
  List.filled_by(columns, column => Edge(Vertex(first + column), Vertex(first + column + 1)))
}

// Returns a front fender in millimeters, with a flared wheel arch and a crease along its shoulder.
pub fn fender(rows: Size) -> Mesh {
  columns = 2 * rows
  shoulder_row = rows * 7 / 10
  shoulder = F64(shoulder_row) / F64(rows)
  surface = sheet(columns, rows, (along, up) => fender_position(along, up, shoulder))
  Mesh { ..surface, creases: row_edges(columns, shoulder_row) }
}

fn fender_position(along: F64, up: F64, shoulder: F64) -> Position {
  bottom = 270.0 * bell((along - 0.45) / 0.22)
  top = 470.0 + 190.0 * (along * pi / 2.0).sin()
  x = 1200.0 * along + 110.0 * up * up * (1.0 - along)
  y = bottom + (top - bottom) * up

  crown = 90.0 - (x - 720.0).powi(2) / 8000.0 - (y - 300.0).powi(2) / 2600.0
  flare = 34.0 * bell((x - 540.0).hypot(y - 20.0).powi(2) / 170_000.0)
  past_shoulder = max(up - shoulder, 0.0)
  vec3(x, y, crown + flare - 110.0 * past_shoulder - 160.0 * past_shoulder.powi(2))
}

fn bell(x: F64) -> F64 { (-x * x).exp() }
