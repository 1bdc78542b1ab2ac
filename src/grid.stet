// The integer coordinates that the coder works in. Their unit is a power of ten that's at least
// 10,000 times smaller than the tolerance, so it leaves no ripples of its own, and decoded
// coordinates print as short decimals.
import vectors { vec3 }
import ./mesh { Position }

// How far a decoded vertex may be from its original, in the mesh's own units. In this range, the
// lengths and areas of any mesh that fits the grid can be squared in an F64.
pub type Tolerance = F64 where 1e-30 <= it <= 1e30, "has to be a distance from 1e-30 to 1e30"

// How many tolerances a coordinate may be from zero. Much further out, an F64 couldn't tell the
// grid's units apart.
const max_reach = 1e9

pub type Coordinate = Int where -(1 << 47) <= it <= 1 << 47
pub type Point = [Coordinate; 3]

pub inline fn per_axis<T: Plain>(value: fn(Int) -> T) -> [T; 3] { [value(0), value(1), value(2)] }

// A distance in the grid's units.
pub type Radius = Int where 0 <= it <= 1 << 32

pub type Grid { tolerance: Tolerance, exponent: Int, unit: F64 }

pub fn Grid.new(tolerance: Tolerance) -> Grid {
  (digits, last_place) = tolerance.decimal_digits() else panic("a tolerance is finite")
  exponent = last_place + digits.ilog10() - 4
  Grid { tolerance, exponent, unit: F64.from_decimal(1, exponent) }
}

// The tolerance in units, less half a unit for its own rounding, and under one for a position's.
pub fn Grid.radius(self) -> Radius {
  ((@tolerance / @unit).round().to_int() else panic("a tolerance is finite")) - 2
}

// Returns the nearest point, or none if the position is out of reach.
pub fn Grid.snap(self, position: Position) -> Point? {
  [try @snap_one(position.x), try @snap_one(position.y), try @snap_one(position.z)]
}

fn Grid.snap_one(self, coordinate: F64) -> Coordinate? {
  if coordinate.abs() > max_reach * @tolerance { return none }
  Coordinate.of(try (coordinate / @unit).round().to_int())
}

pub fn Grid.position(self, point: Point) -> Position {
  [x, y, z] = point
  vec3(
    F64.from_decimal(x, @exponent),
    F64.from_decimal(y, @exponent),
    F64.from_decimal(z, @exponent),
  )
}

pub fn squared_distance(a: Point, b: Point) -> i128 {
  claim result == exact_squared_distance(a, b)

  (x, y, z) = (i128(a[0] - b[0]), i128(a[1] - b[1]), i128(a[2] - b[2]))
  x * x + y * y + z * z
}

pub spec fn exact_squared_distance(a: Point, b: Point) -> Int {
  (a[0] - b[0]) * (a[0] - b[0]) + (a[1] - b[1]) * (a[1] - b[1]) + (a[2] - b[2]) * (a[2] - b[2])
}

test "a position is snapped to four more places than the tolerance has" {
  grid = Grid(0.25)
  expect grid.radius() == 24_998
  expect grid.snap(vec3(1.0, -0.000_016, 1234.567_891)) == [100_000, -2, 123_456_789]
  expect grid.position([100_000, -2, 123_456_789]) == vec3(1.0, -0.000_02, 1234.567_89)
}

test "the grid reaches a billion tolerances" {
  tolerance = each(1e-30, 0.001, 0.999_999, 1.0, 1e30)
  expect Grid(tolerance).snap(vec3(0.0, -1e9 * tolerance, 1e9 * tolerance)) is not none
  expect Grid(tolerance).snap(vec3(0.0, -1.01e9 * tolerance, 0.0)) is none
}
