// Draws a mesh as a mirror inside a tunnel of light and dark stripes, as designers inspect panels.
import vectors { Vec3, vec3 }
import ./measures { Direction }
import ./mesh { Mesh, Position }
import ./picture { Picture }
import ./viewpoint { Viewpoint }

pub const picture_width = 640
const margin = 16
pub const background: u8 = 150

// Each pixel is the mean of this many samples across and down.
const oversampling = 2

// How many dark stripes there are all the way around the tunnel.
const stripe_count = 56.0

// How far the eye is from the mesh, in picture widths. If it were infinitely far, a flat panel
// would reflect one stripe.
const eye_distance = 2.0

pub type Stripes = lengthwise | crosswise

// Three directions at right angles, as the viewer has them.
data Axes { right: Direction, down: Direction, nearer: Direction }

fn Axes.turn(self, v: Vec3<F64>) -> Vec3<F64> { vec3(v.dot(@right), v.dot(@down), v.dot(@nearer)) }

// A parallel projection. `scale` is in pixels for each of the mesh's units.
pub type View { axes: Axes, center: Position, scale: F64, pub readonly height: Size }

// Returns one view for each direction that a mesh is seen from. Opposite views have one scale.
pub fn views_of(surface: Mesh, viewpoint: Viewpoint) -> List<View> {
  match viewpoint {
    :in_front(direction) => [View(surface, direction, :middle)]

    // A pair of panels may be so far apart that an eye measured from their middle is between them.
    :both_ends(axis) => [
      View(surface, axis.direction, :nearest_point),
      View(surface, -axis.direction, :nearest_point),
    ]
  }
}

// The part of a mesh that `eye_distance` is measured from.
type EyeFrom = middle | nearest_point

// Returns the view from a direction that lays a mesh on its long side, and fits it in the picture.
fn View.new(surface: Mesh, nearer: Direction, eye_from: EyeFrom) -> View {
  require not surface.triangles.is_empty()

  axes = facing_axes(surface, nearer)
  (low, high) = bounds(surface, position => axes.turn(position))
  size = high - low
  longest = max(size.x, size.y)
  scale = if longest > 0.0 { F64(picture_width - 2 * margin) / longest } else { 1.0 }
  height = (size.y * scale).to_int_clamped(0, picture_width) + 2 * margin
  var center = (low + high) / 2
  if eye_from == :nearest_point { center.z = high.z }
  View { axes, center, scale, height }
}

fn facing_axes(surface: Mesh, nearer: Direction) -> Axes {
  (low, high) = bounds(surface, position => position)
  by_length = [vec3(0.0, 0.0, 1.0), vec3(0.0, 1.0, 0.0), vec3(1.0, 0.0, 0.0)].sorted_by(
    axis => axis.dot(high - low)
  )

  along = if by_length[2].dot(nearer).abs() < 0.9 { by_length[2] } else { by_length[1] }
  down = along.cross(nearer).normalize_or_zero()
  Axes { right: nearer.cross(down), down, nearer }
}

// Returns opposite corners of the box around the triangles, once they've been moved by `transform`.
fn bounds(surface: Mesh, transform: fn(Position) -> Position) -> (Position, Position) {
  var low = transform(surface.positions[surface.triangles[0][0]])
  var high = low
  for triangle in surface.triangles {
    for vertex in triangle {
      position = transform(surface.positions[vertex])
      (low, high) = (low.min(position), high.max(position))
    }
  }

  (low, high)
}

// A triangle's corner, in the view's axes. Its place is in samples from the middle of the picture.
data Corner { place: Position, normal: Direction }

type Canvas { samples: Picture, nearest: List<F64>, stripes: Stripes }

// `corner_normals` has three normals for each of the mesh's triangles.
pub fn View.draw(self, surface: Mesh, corner_normals: [Direction], stripes: Stripes) -> Picture {
  samples = Picture(picture_width * oversampling, @height * oversampling, background)
  nearest = List.filled(samples.pixels.size, -F64.infinity())
  var canvas = Canvas { samples, nearest, stripes }
  for at, triangle in surface.triangles {
    canvas.fill([
      @corner(surface.positions[triangle[0]], corner_normals[3 * at]),
      @corner(surface.positions[triangle[1]], corner_normals[3 * at + 1]),
      @corner(surface.positions[triangle[2]], corner_normals[3 * at + 2]),
    ])
  }

  shrink(canvas.samples)
}

fn View.corner(self, position: Position, normal: Direction) -> Corner {
  place = (@axes.turn(position) - @center) * @scale * oversampling
  Corner { place, normal: @axes.turn(normal) }
}

fn Canvas.fill(edit self, corners: [Corner; 3]) {
  [a, b, c] = corners
  area = (b.place - a.place).xy().cross((c.place - a.place).xy())
  if area == 0.0 { return }

  (width, height) = (@samples.width, @samples.height)
  middle = vec3(F64(width) / 2.0, F64(height) / 2.0, 0.0)
  outline = [a.place + middle, b.place + middle, c.place + middle]
  low = outline[0].min(outline[1]).min(outline[2])
  high = outline[0].max(outline[1]).max(outline[2])
  for y in low.y.to_int_clamped(0, height)..high.y.ceil().to_int_clamped(0, height) {
    // A slanting sliver covers almost none of the box around it.
    (left, right) = span_at(outline, F64(y) + 0.5) else continue
    for x in left.to_int_clamped(0, width)..right.ceil().to_int_clamped(0, width) {
      here = (vec3(F64(x) + 0.5, F64(y) + 0.5, 0.0) - middle).xy()
      (to_a, to_b, to_c) = (a.place.xy() - here, b.place.xy() - here, c.place.xy() - here)
      (u, v, w) = (to_b.cross(to_c) / area, to_c.cross(to_a) / area, to_a.cross(to_b) / area)
      if u < 0.0 or v < 0.0 or w < 0.0 { continue }

      (at, place) = (y * width + x, a.place * u + b.place * v + c.place * w)
      if place.z <= @nearest[at] { continue }
      normal = (a.normal * u + b.normal * v + c.normal * w).normalize_or_zero()
      @nearest[at] = place.z
      @samples.pixels[at] = reflected_shade(place, normal, @stripes)
    }
  }
}

// Returns where a level line enters and leaves a triangle, or none if it misses.
fn span_at(outline: [Position; 3], y: F64) -> (F64, F64)? {
  var left = F64.infinity(), right = -F64.infinity()
  for k, from in outline {
    to = outline[(k + 1) % 3]
    if from.y == to.y or not min(from.y, to.y) <= y <= max(from.y, to.y) { continue }
    x = from.x + (to.x - from.x) * ((y - from.y) / (to.y - from.y))
    (left, right) = (min(left, x), max(right, x))
  }

  if left <= right { (left, right) } else { none }
}

fn reflected_shade(place: Position, normal: Direction, stripes: Stripes) -> u8 {
  eye = vec3(0.0, 0.0, eye_distance * F64(picture_width * oversampling))
  sight = (place - eye).normalize_or_zero()
  reflected = sight - normal * (2.0 * sight.dot(normal))
  around_tunnel = match stripes {
    :lengthwise => reflected.y.atan2(reflected.z)
    :crosswise => reflected.x.atan2(reflected.z)
  }

  // A stripe's edges are a little soft, and it dims as the surface turns away, to show the form.
  brightness = (0.5 + 3.0 * (around_tunnel * stripe_count).sin()).clamp(0.0, 1.0)
  u8((15.0 + 240.0 * brightness * (0.6 + 0.4 * normal.z.abs())).to_int_clamped(0, 255))
}

fn shrink(samples: Picture) -> Picture {
  (width, height) = (samples.width / oversampling, samples.height / oversampling)
  var totals = List.filled(width * height, 0)
  for at, shade in samples.pixels {
    (x, y) = (at % samples.width / oversampling, at / samples.width / oversampling)
    totals[y * width + x] += shade
  }

  Picture { width, height, pixels: totals.map(total => u8(total / (oversampling * oversampling))) }
}
