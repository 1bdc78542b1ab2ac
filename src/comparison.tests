import random
import vectors { vec3 }
import ./fixtures { leaning_doors, shut_door, upright_doors }
import ./obj
import ./sample

test "each mesh is drawn in its own column" {
  flat = sample.sheet(2, 1, (x, y) => vec3(40.0 * x, y, 0.0))
  folded = sample.sheet(2, 1, (x, y) => vec3(40.0 * x, y, 0.25 - (x - 0.5).abs()))
  changed = each(0..3)
  var meshes = List.filled(3, flat)
  meshes[changed] = folded

  (before, after) = (picture_of(flat), draw(meshes[0], meshes[1], meshes[2]).picture)
  var columns = Set<Int>()
  for at, shade in after.pixels {
    if shade != before.pixels[at] { columns.add(at % after.width / picture_width) }
  }

  expect columns.keys() == [changed]
}

fn hood(cells: Size) -> Mesh {
  sample.sheet(cells, cells, (x, y) => vec3(9.0 * x, y, -(x - 0.5).powi(2) - 0.1 * y * y))
}

fn picture_of(surface: Mesh) -> Picture { draw(surface, surface, surface).picture }

test "a half that was mirrored, and so is wound the other way, leaves no seam" {
  var mirrored = hood(4)
  for edit triangle in mirrored.triangles[16..] { triangle.swap(1, 2) }
  expect picture_of(mirrored) == picture_of(hood(4))
}

test "the picture shows the surface, however its triangles are wound, repeated or collapsed" {
  var rng = random.new(u64(each(0..4)))
  tidy = Mesh { ..hood(6), creases: sample.row_edges(6, 3) }
  var untidy = copy tidy
  for at, [a, b, c] in tidy.triangles {
    if rng.below(4) == 0 { untidy.triangles[at] = [a, c, b] }
    untidy.triangles.push(match rng.below(5) {
      0 => [b, c, a]
      1 => [c, b, a]
      2 => [a, a, b]
      3 => [c, a, c]
      else => [b, b, b]
    })
  }

  expect picture_of(untidy) == picture_of(tidy)
}

// Returns the part of a picture, below its headings, that isn't background.
fn share_covered(drawn: Picture) -> F64 {
  below = drawn.pixels[heading_height * drawn.width..]
  F64(below.count(shade => shade != background)) / F64(below.size)
}

test "a left and right pair of doors fills the picture, whether they're upright or lean in" {
  pair = obj.parse(each(upright_doors, leaning_doors))
  expect share_covered(picture_of(pair)) > 0.8
}

test "a closed door's picture shows its skin" {
  door = obj.parse(shut_door)
  var dented = copy door
  dented.positions[4].x += 5.0
  expect draw(door, dented, door).picture != picture_of(door)
}

// Returns a crowned panel and its mirror image, which are `gap` from the middle and face away from
// it. Each has its own ripples, as a share of the crown. `turns` chooses the axis that they face
// along.
fn mirrored_pair(gap: F64, lean: F64, turns: Size, ripples: (F64, F64)) -> Mesh {
  var pair = Mesh { positions: [], triangles: [] }
  for (side, ripple) in [(1.0, ripples.0), (-1.0, ripples.1)] {
    panel = sample.sheet(18, 2, (x, y) => {
      crown = 2.0 * x * (1.0 - x) * y * (1.0 - y) * (1.0 + ripple * (50.0 * x).sin())
      place = [9.0 * x, y, side * (gap + lean * y + crown)]
      vec3(place[turns], place[(turns + 1) % 3], place[(turns + 2) % 3])
    })

    first = u32(pair.positions.size)
    pair.positions.extend(panel.positions)
    for [a, b, c] in panel.triangles {
      corners = if side > 0.0 { [a, b, c] } else { [a, c, b] }
      pair.triangles.push([first + corners[0], first + corners[1], first + corners[2]])
    }
  }

  Mesh { ..pair, creases: sample.row_edges(18, 0) + sample.row_edges(18, 2) }
}

// Counts the pixels of a column that have turned from light to dark or back, against the first.
fn pixels_flipped(drawn: Picture, column: Size) -> Int {
  drawn.pixels[heading_height * drawn.width..].chunks(drawn.width).list().sum(row => {
    changed = row[column * picture_width..]
    List.filled_by(picture_width, x => Int((row[x] < 128) != (changed[x] < 128))).sum()
  })
}

// With no gap they make a closed shell. A gap of 19 is the eye's distance from a lone panel. A
// panel takes up some 80,000 pixels of a column, in its two rows.
test "ripples show on both of two panels that face apart, along any axis and at any distance" {
  (gap, lean) = each((0.0, 0.0), (0.2, 0.0), (3.0, -0.4), (19.0, 0.0), (500.0, 0.4))
  turns = each(0..3)
  drawn = draw(
    mirrored_pair(gap, lean, turns, (0.0, 0.0)),
    mirrored_pair(gap, lean, turns, (0.3, 0.0)),
    mirrored_pair(gap, lean, turns, (0.0, 0.3)),
  )

  for column in [1, 2] { expect pixels_flipped(drawn.picture, column) > 10_000 }
}

fn rows_of(surface: Mesh) -> List<u8> {
  drawn = picture_of(surface)
  copy drawn.pixels[heading_height * drawn.width..]
}

test "a pair of flat panels gets the two rows of the one at the positive end, and then the other's" {
  upper = "v 0 0 40\nv 8 0 40\nv 8 1 40\nv 0 1 40\nf -4 -3 -2\nf -4 -2 -1\n"
  lower = "v 0 0 -40\nv 8 0 -40\nv 8 1 -40\nv 0 1 -40\nf -4 -2 -3\nf -4 -1 -2\n"
  pair = obj.parse(each(upper + lower, lower + upper))
  expect rows_of(pair) == rows_of(obj.parse(upper)) + rows_of(obj.parse(lower))
}
