// Lays out the reflections of a mesh and its two lossy versions, side by side.
import parallel
import ./mesh { Mesh }
import ./normals { corner_normals }
import ./picture { Picture, letter_height, letter_width }
import ./viewpoint { Viewpoint }
import ./welding { Welding }
import ./winding { wind_alike }
import ./zebra { Stripes, View, background, picture_width, views_of }

const heading_height = 2 * letter_height

pub data Comparison { picture: Picture, viewpoint: Viewpoint }

// All three are welded as the original is, have the same triangles and are seen from the same
// places, so any difference in their stripes is one of shape.
pub fn draw(original: Mesh, rounded: Mesh, decoded: Mesh) -> Comparison {
  welding = Welding(original.positions)
  triangles = wind_alike(welding.weld_triangles(original.triangles))
  welded = Mesh { ..welding.weld(original), triangles }
  viewpoint = Viewpoint(welded)
  views = views_of(welded, viewpoint)
  columns = [
    draw_column(views, welded, "ORIGINAL"),
    draw_column(views, Mesh { ..welding.weld(rounded), triangles }, "PLAIN ROUNDING"),
    draw_column(views, Mesh { ..welding.weld(decoded), triangles }, "SMOOTH CODER"),
  ]

  var sheet = Picture(columns.size * picture_width, columns[0].height, background)
  for at, column in columns { sheet.paste(column, at * picture_width, 0) }
  Comparison { picture: sheet, viewpoint }
}

// Stripes only show ripples that run across them, so each view has a row for each direction.
fn draw_column(views: [View], surface: Mesh, heading: Str) -> Picture {
  normals = corner_normals(surface)
  rows = views.flat_map(view => Stripes.all.map(stripes => (view, stripes)))
  pictures = parallel.map(rows, ((view, stripes)) => view.draw(surface, normals, stripes))

  row_height = views[0].height
  var column = Picture(picture_width, heading_height + pictures.size * row_height, background)
  column.write(heading, (picture_width - heading.size * letter_width) / 2, letter_height)
  for row, drawn in pictures { column.paste(drawn, 0, heading_height + row * row_height) }
  column
}
