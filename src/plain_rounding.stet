// The ordinary way to lose precision, which the coder is compared with.
import ./grid { Tolerance }
import ./mesh { Mesh }

// Rounds each coordinate to the coarsest cubic grid that keeps every vertex within the tolerance.
pub fn apply(original: Mesh, tolerance: Tolerance) -> Mesh {
  spacing = 2.0 * tolerance / F64(3).sqrt()
  positions = original.positions.map(position => position.map(x => (x / spacing).round() * spacing))
  Mesh { ..original, positions }
}
