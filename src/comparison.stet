// Lays out the reflections of a mesh and its two lossy versions, side by side.
import parallel
import ./mesh { Mesh }
import ./normals { corner_normals }
import ./picture { Picture, letter_height, letter_width }
import ./welding { Welding }
import ./winding { wind_alike }
import ./zebra { Stripes, View, background, picture_width }

const heading_height = 2 * letter_height

// All three are welded as the original is, have the same triangles and are seen from the same
// place, so any difference in their stripes is one of shape.
pub fn draw(original: Mesh, rounded: Mesh, decoded: Mesh) -> Picture {
  welding = Welding(original.positions)
  triangles = wind_alike(welding.weld_triangles(original.triangles))
  welded = Mesh { ..welding.weld(original), triangles }
  view = View(welded)
  columns = [
    draw_column(view, welded, "ORIGINAL"),
    draw_column(view, Mesh { ..welding.weld(rounded), triangles }, "PLAIN ROUNDING"),
    draw_column(view, Mesh { ..welding.weld(decoded), triangles }, "SMOOTH CODER"),
  ]

  var sheet = Picture(columns.size * picture_width, columns[0].height, background)
  for at, column in columns { sheet.paste(column, at * picture_width, 0) }
  sheet
}

// Stripes only show ripples that run across them, so there's a picture for each direction.
fn draw_column(view: View, surface: Mesh, heading: Str) -> Picture {
  normals = corner_normals(surface)
  pictures = parallel.map(Stripes.all, stripes => view.draw(surface, normals, stripes))

  var column = Picture(picture_width, heading_height + pictures.size * view.height, background)
  column.write(heading, (picture_width - heading.size * letter_width) / 2, letter_height)
  for row, drawn in pictures { column.paste(drawn, 0, heading_height + row * view.height) }
  column
}
