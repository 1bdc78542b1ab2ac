import ./normals { corner_normals }
import ./sample

fn plate(place: fn(F64, F64) -> Position) -> Mesh {
  sample.sheet(4, 1, (x, y) => place(8.0 * x, y))
}

fn first_view(surface: Mesh) -> View { views_of(surface, Viewpoint(surface))[0] }

fn picture_of(surface: Mesh, stripes: Stripes = :crosswise) -> Picture {
  first_view(surface).draw(surface, corner_normals(surface), stripes)
}

// Counts the changes between light and dark along the picture's middle row.
fn edges_across(drawn: Picture) -> Int {
  row = drawn.pixels[drawn.height / 2 * drawn.width..][margin..drawn.width - margin]
  List.filled_by(row.size - 1, x => Int((row[x] < 128) != (row[x + 1] < 128))).sum()
}

// The plate fills 0.47 radians of the eye's view, and each band is 0.056, with an edge in the
// middle.
test "a flat mirror shows the stripes that geometry says, whichever way it lies" {
  flat = each(
    plate((x, y) => vec3(x, y, 0.0)),
    plate((x, y) => vec3(5000.0, y, x) / 1000),
    plate((x, y) => vec3(0.6 * y, x, 0.8 * y)),
  )

  expect edges_across(picture_of(flat, :crosswise)) == 9
  expect edges_across(picture_of(flat, :lengthwise)) == 0
}

// Its normal turns through 0.31 radians, which adds twice that to what it reflects.
test "a curved mirror shows more stripes" {
  curved = sample.sheet(40, 1, (x, y) => vec3(8.0 * x, y, -0.02 * (8.0 * x - 4.0).powi(2)))
  expect edges_across(picture_of(curved)) == 19
}

test "a nearer surface hides one behind it, whichever is drawn first" {
  var both = plate((x, y) => vec3(x, y, 0.0))
  both.positions.extend([vec3(3.0, 0.3, -0.1), vec3(5.0, 0.3, -0.3), vec3(4.0, 0.7, -0.2)])
  view = first_view(both)
  alone = view.draw(both, corner_normals(both), :crosswise)
  both.triangles.insert(each(0, 8), [10, 11, 12])
  expect view.draw(both, corner_normals(both), :crosswise) == alone
}

test "a mesh with no area draws nothing" {
  speck = Mesh { positions: [vec3(1.0, 2.0, 3.0)], triangles: [[0, 0, 0]] }
  expect picture_of(speck).pixels.all(shade => shade == background)
}

// The corners are on a grid of half samples, so that edges often run exactly through a sample.
test "a triangle covers just the samples that are inside it or on its edge" (
  places: [(u8, u8); 3],
) {
  halves = places.map(((x, y)) => (Int(x) % 48 - 24, Int(y) % 48 - 24))
  corners = halves.map(((x, y)) => {
    place = vec3(F64(x), F64(y), 0.0) / 2
    Corner { place, normal: vec3(0.0, 0.0, 1.0) }
  })

  nearest = List.filled(16 * 16, -F64.infinity())
  var canvas = Canvas { samples: Picture(16, 16, background), nearest, stripes: :crosswise }
  canvas.fill([corners[0], corners[1], corners[2]])

  for at, depth in canvas.nearest {
    (x, y) = (2 * (at % 16) - 15, 2 * (at / 16) - 15)
    turns = List.filled_by(3, k => {
      (from, to) = (halves[k], halves[(k + 1) % 3])
      (from.0 - x) * (to.1 - y) - (from.1 - y) * (to.0 - x)
    })

    expect depth.is_finite() == (turns.any(turn => turn > 0) != turns.any(turn => turn < 0))
  }
}
