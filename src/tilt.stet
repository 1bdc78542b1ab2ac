// How far triangles have turned, and which are too thin for that to count.
import ./grid { Tolerance }
import ./measures {
  Corners, all_but_rounding, area_normal, corners_in, has_no_area, is_in_line, least_height,
}
import ./mesh { Mesh, Triangle }

// The most that a triangle may tilt, in degrees.
pub type MaxTilt = F64 where 0.01 <= it <= 45.0, "has to be an angle from 0.01 to 45 degrees"

// A triangle that has collapsed faces no way, so it counts as having turned this many degrees.
const collapsed_tilt = 90.0

// Returns how many degrees a triangle has turned. It has collapsed if its corners are now in line.
pub fn between(was: Corners, now: Corners) -> F64 {
  if is_in_line(now) { collapsed_tilt } else { degrees_turned(was, now) }
}

// Returns the mean of the triangles' tilts, weighted by their original areas, or none if the
// original has no area. Unlike `between`, this only takes a triangle to have collapsed if it has no
// area at all.
pub fn mean(original: Mesh, changed: Mesh) -> F64? {
  var total = 0.0, total_weight = 0.0
  for triangle in original.triangles {
    (was, now) = (corners_in(original, triangle), corners_in(changed, triangle))
    weight = area_normal(was).length()
    degrees = if has_no_area(now) { collapsed_tilt } else { degrees_turned(was, now) }
    total += degrees * weight
    total_weight += weight
  }

  if total_weight > 0.0 { total / total_weight } else { none }
}

fn degrees_turned(was: Corners, now: Corners) -> F64 {
  (before, after) = (area_normal(was), area_normal(now))
  before.cross(after).length().atan2(before.dot(after)).to_degrees()
}

// Returns the least height that a triangle needs if it isn't to be too thin.
pub fn thin_below(tolerance: Tolerance, max_tilt: MaxTilt?) -> F64 {
  sine = if max_tilt is some(degrees) { degrees.to_radians().sin() } else { 1.0 }
  all_but_rounding * tolerance / 1000.0 / sine
}

pub fn is_too_thin(original: Mesh, triangle: Triangle, thin_below: F64) -> Bool {
  least_height(corners_in(original, triangle)) < thin_below
}

pub fn of_triangle(original: Mesh, changed: Mesh, triangle: Triangle) -> F64 {
  between(corners_in(original, triangle), corners_in(changed, triangle))
}

// No triangle tilts more than the limit, if there is one, except those that are too thin.
pub spec fn is_within(
  original: Mesh,
  changed: Mesh,
  tolerance: Tolerance,
  max_tilt: MaxTilt?,
) -> Bool {
  limit = max_tilt else return true
  every triangle in original.triangles {
    is_too_thin(original, triangle, thin_below(tolerance, max_tilt))
      or of_triangle(original, changed, triangle) <= limit
  }
}

// Returns the index of the first triangle that breaks the limit, if there is one.
pub fn find_too_tilted(
  original: Mesh,
  changed: Mesh,
  tolerance: Tolerance,
  max_tilt: MaxTilt?,
) -> Size? {
  claim (result is none) == is_within(original, changed, tolerance, max_tilt)

  limit = try max_tilt
  thin_below = thin_below(tolerance, max_tilt)
  original.triangles.find_where(triangle => {
    not (is_too_thin(original, triangle, thin_below)
      or of_triangle(original, changed, triangle) <= limit)
  })
}

// `at` is a place in the mesh's list of triangles.
pub data Worst { degrees: F64, at: Size }

// Returns the greatest tilt and the earliest triangle that has it, leaving out those that are too
// thin. It's none if they all are.
pub fn find_worst(original: Mesh, changed: Mesh, thin_below: F64) -> Worst? {
  // No triangle that counts tilts further. The one that's named counts, and ties with the greatest.
  claim if result is some(worst) {
    every triangle in original.triangles {
      is_too_thin(original, triangle, thin_below)
        or not of_triangle(original, changed, triangle) > worst.degrees
    }
  }

  claim if result is some(worst) {
    original.triangles.get(worst.at) is some(named)
      and not is_too_thin(original, named, thin_below)
      and of_triangle(original, changed, named) >= all_but_rounding * worst.degrees
  }

  var tilts = List<Worst>(), greatest = 0.0
  for at, triangle in original.triangles {
    if is_too_thin(original, triangle, thin_below) { continue }
    degrees = of_triangle(original, changed, triangle)
    tilts.push(Worst { degrees, at })
    greatest = max(greatest, degrees)
  }

  earliest = try tilts.first_where(own => own.degrees >= all_but_rounding * greatest)
  Worst { degrees: greatest, at: earliest.at }
}
