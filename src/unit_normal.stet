// A normal as it's written in an OBJ file, with length 1 and six decimals.
import vectors { vec3 }

// The way that one or more triangles face, at any length. It's exact, so that triangles which
// cancel on paper come to zero, and not to a speck of rounding that could point any way at all.
pub type Facing = [i128; 3]

pub type Component = Decimal(6)

// Two of these are equal just if they print the same.
pub data UnitNormal { x: Component, y: Component, z: Component } where rounds_a_unit_vector(x, y, z)

// True if the shortest vector that rounds to these is no longer than 1, and the longest no shorter.
fn rounds_a_unit_vector(x: Component, y: Component, z: Component) -> Bool {
  var shortest = 0, longest = 0
  for component in [x, y, z] {
    halves = 2 * component.units.abs()  // This counts halves of the last decimal.
    shortest += max(halves - 1, 0).pow(2)
    longest += (halves + 1).pow(2)
  }

  shortest <= 2_000_000 * 2_000_000 <= longest
}

pub const up = UnitNormal { x: 0, y: 0, z: 1 }

// Returns none if `facing` comes to nothing.
pub fn UnitNormal.along(facing: Facing) -> UnitNormal? {
  unit = try vec3(F64(facing[0]), F64(facing[1]), F64(facing[2])).normalize()
  UnitNormal { x: rounded(unit.x), y: rounded(unit.y), z: rounded(unit.z) }
}

fn rounded(number: F64) -> Component {
  Component.from_float(number, :half_even) else panic("it's from -1 to 1")
}

pub UnitNormal is Shown {
  fn text(self) -> Text { "{shortened(@x)} {shortened(@y)} {shortened(@z)}" }
}

fn shortened(component: Component) -> Text { component.text().without_trailing_zeros() }
