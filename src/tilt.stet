// How far single triangles have turned, and which are too thin for that to count.
import ./grid { Tolerance }
import ./mesh { Mesh, Position, Triangle }
import ./normals { degrees_between }

// The most that a triangle may tilt, in degrees.
pub type MaxTilt = F64 where 0.01 <= it <= 45.0, "has to be an angle from 0.01 to 45 degrees"

// Figures that are equal on paper can differ in their last bits. One that's at least this much of
// another counts as equal to it.
pub const all_but_rounding = 1.0 - 1e-9

pub type Corners = [Position; 3]

pub fn corners_in(surface: Mesh, triangle: Triangle) -> Corners {
  [a, b, c] = triangle
  [surface.positions[a], surface.positions[b], surface.positions[c]]
}

// Returns twice the area over the longest side.
pub fn least_height(corners: Corners) -> F64 {
  [a, b, c] = corners
  longest = max((b - a).length(), max((c - b).length(), (a - c).length()))
  if longest > 0.0 { (b - a).cross(c - a).length() / longest } else { 0.0 }
}

// Returns the angle in degrees between the ways that two triangles face, or 90 if `now` has
// collapsed.
pub fn between(was: Corners, now: Corners) -> F64 {
  if has_collapsed(now) { return 90.0 }
  ([a, b, c], [d, e, f]) = (was, now)
  degrees_between((b - a).cross(c - a), (e - d).cross(f - d))
}

// Corners that are in line on paper may not quite be as floats, and would then face any way at all.
pub fn has_collapsed(corners: Corners) -> Bool {
  [a, b, c] = corners
  least_height(corners) <= 4.0 * F64.epsilon() * max(a.length(), max(b.length(), c.length()))
}

// Returns the least height that a triangle needs if it isn't to be too thin.
pub fn min_height(tolerance: Tolerance, max_tilt: MaxTilt?) -> F64 {
  sine = if max_tilt is some(degrees) { degrees.to_radians().sin() } else { 1.0 }
  all_but_rounding * tolerance / 1000.0 / sine
}

pub fn is_too_thin(original: Mesh, triangle: Triangle, thin_below: F64) -> Bool {
  least_height(corners_in(original, triangle)) < thin_below
}

pub fn of_triangle(original: Mesh, changed: Mesh, triangle: Triangle) -> F64 {
  between(corners_in(original, triangle), corners_in(changed, triangle))
}

// No triangle tilts more than the limit, if there is one, except those that are too thin.
pub spec fn is_within(
  original: Mesh,
  changed: Mesh,
  tolerance: Tolerance,
  max_tilt: MaxTilt?,
) -> Bool {
  limit = max_tilt else return true
  every triangle in original.triangles {
    is_too_thin(original, triangle, min_height(tolerance, max_tilt))
      or of_triangle(original, changed, triangle) <= limit
  }
}

// Returns the index of the first triangle that breaks the limit, if there is one.
pub fn find_too_tilted(
  original: Mesh,
  changed: Mesh,
  tolerance: Tolerance,
  max_tilt: MaxTilt?,
) -> Size? {
  claim (result is none) == is_within(original, changed, tolerance, max_tilt)

  limit = try max_tilt
  thin_below = min_height(tolerance, max_tilt)
  original.triangles.find_where(triangle => {
    not (is_too_thin(original, triangle, thin_below)
      or of_triangle(original, changed, triangle) <= limit)
  })
}

// `at` is a place in the mesh's list of triangles.
pub data Worst { degrees: F64, at: Size }

// Returns the greatest tilt and the earliest triangle that has it, leaving out those that are too
// thin. It's none if they all are.
pub fn find_worst(original: Mesh, changed: Mesh, thin_below: F64) -> Worst? {
  // No triangle that counts tilts further. The one that's named counts, and ties with the greatest.
  claim if result is some(worst) {
    every triangle in original.triangles {
      is_too_thin(original, triangle, thin_below)
        or not of_triangle(original, changed, triangle) > worst.degrees
    }
  }

  claim if result is some(worst) {
    original.triangles.get(worst.at) is some(named)
      and not is_too_thin(original, named, thin_below)
      and of_triangle(original, changed, named) >= all_but_rounding * worst.degrees
  }

  var tilts = List<Worst>(), greatest = 0.0
  for at, triangle in original.triangles {
    if is_too_thin(original, triangle, thin_below) { continue }
    degrees = of_triangle(original, changed, triangle)
    tilts.push(Worst { degrees, at })
    greatest = max(greatest, degrees)
  }

  earliest = try tilts.first_where(own => own.degrees >= all_but_rounding * greatest)
  Worst { degrees: greatest, at: earliest.at }
}
