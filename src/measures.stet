// Measures one triangle, in floats: the way it faces, its height, and whether it has collapsed.
import vectors { Vec3 }
import ./mesh { Mesh, Position, Triangle }

pub type Direction = Vec3<F64>

// Figures that are equal on paper can differ in their last bits. One that's at least this much of
// another counts as equal to it.
pub const all_but_rounding = 1.0 - 1e-9

pub type Corners = [Position; 3]

pub fn corners_in(surface: Mesh, triangle: Triangle) -> Corners {
  [a, b, c] = triangle
  [surface.positions[a], surface.positions[b], surface.positions[c]]
}

// Returns the way that a triangle faces. Its length is twice the area.
pub fn area_normal(corners: Corners) -> Direction {
  [a, b, c] = corners
  (b - a).cross(c - a)
}

// Returns twice the area over the longest side.
pub fn least_height(corners: Corners) -> F64 {
  [a, b, c] = corners
  longest = max((b - a).length(), max((c - b).length(), (a - c).length()))
  if longest > 0.0 { area_normal(corners).length() / longest } else { 0.0 }
}

// There are two senses in which a triangle may have collapsed. The mean tilt goes by this strict
// one, in which its area comes to exactly zero.
pub fn has_no_area(corners: Corners) -> Bool { area_normal(corners).length() == 0.0 }

// The limit on tilt, the worst tilts and the picture's view go by this wider one. Corners that are
// in line on paper may not quite be as floats, and would then face any way at all.
pub fn is_in_line(corners: Corners) -> Bool {
  [a, b, c] = corners
  least_height(corners) <= 4.0 * F64.epsilon() * max(a.length(), max(b.length(), c.length()))
}
