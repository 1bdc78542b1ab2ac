// Where the picture sees a mesh from.
import vectors { vec3 }
import ./measures { Direction, all_but_rounding, area_normal, corners_in, is_in_line }
import ./mesh { Mesh }

// A tie goes to the axis that's listed first.
pub table Axis | direction: Direction {
  z            | vec3(0.0, 0.0, 1.0)
  y            | vec3(0.0, 1.0, 0.0)
  x            | vec3(1.0, 0.0, 0.0)
}

pub type Viewpoint = in_front(Direction) | both_ends(Axis)

// A mesh that mostly faces one way is seen from there. A pair of panels or a closed one has no
// front, so it's seen from both ends of the axis along which it has the most area. The triangles
// have to be wound alike.
pub fn Viewpoint.new(surface: Mesh) -> Viewpoint {
  var facing = vec3(0.0, 0.0, 0.0), areas = vec3(0.0, 0.0, 0.0)
  for triangle in surface.triangles {
    corners = corners_in(surface, triangle)
    if is_in_line(corners) { continue }
    normal = area_normal(corners)
    facing += normal
    areas += normal.abs()
  }

  most = areas.max_abs_component()
  if all_but_rounding * facing.length() > most / 2.0 { return :in_front(facing / facing.length()) }

  best = Axis.all.first_where(axis => areas.dot(axis.direction) >= all_but_rounding * most)
  :both_ends(best else panic("one axis has the most"))
}
