// Where the picture sees a mesh from.
import vectors { vec3 }
import ./mesh { Mesh }
import ./normals { Direction, area_normal }
import ./tilt { all_but_rounding, corners_in, has_collapsed }

// A tie goes to the axis that's listed first.
pub table Axis | direction: Direction {
  z            | vec3(0.0, 0.0, 1.0)
  y            | vec3(0.0, 1.0, 0.0)
  x            | vec3(1.0, 0.0, 0.0)
}

pub type Viewpoint = in_front(Direction) | both_ends(Axis)

// A mesh that mostly faces one way is seen from there. A pair of panels or a closed one has no
// front, so it's seen from both ends of the axis along which it has the most area. The triangles
// have to be wound alike.
pub fn Viewpoint.new(surface: Mesh) -> Viewpoint {
  var facing = vec3(0.0, 0.0, 0.0), areas = vec3(0.0, 0.0, 0.0)
  for triangle in surface.triangles {
    if has_collapsed(corners_in(surface, triangle)) { continue }
    normal = area_normal(surface, triangle)
    facing += normal
    areas += normal.abs()
  }

  most = areas.max_abs_component()
  if all_but_rounding * facing.length() > most / 2.0 { return :in_front(facing / facing.length()) }

  best = Axis.all.first_where(axis => areas.dot(axis.direction) >= all_but_rounding * most)
  :both_ends(best else panic("one axis has the most"))
}
