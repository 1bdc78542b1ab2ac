import random
import vectors { vec3 }
import ./fixtures { leaning_doors, shut_door, upright_doors }
import ./obj
import ./sample

test "each mesh is drawn in its own column" {
  flat = sample.sheet(2, 1, (x, y) => vec3(40.0 * x, y, 0.0))
  folded = sample.sheet(2, 1, (x, y) => vec3(40.0 * x, y, 0.25 - (x - 0.5).abs()))
  changed = each(0..3)
  var meshes = List.filled(3, flat)
  meshes[changed] = folded

  (before, after) = (draw(flat, flat, flat), draw(meshes[0], meshes[1], meshes[2]))
  var columns = Set<Int>()
  for at, shade in after.pixels {
    if shade != before.pixels[at] { columns.add(at % after.width / picture_width) }
  }

  expect columns.keys() == [changed]
}

fn hood(cells: Size) -> Mesh {
  sample.sheet(cells, cells, (x, y) => vec3(9.0 * x, y, -(x - 0.5).powi(2) - 0.1 * y * y))
}

fn picture_of(surface: Mesh) -> Picture { draw(surface, surface, surface) }

test "a half that was mirrored, and so is wound the other way, leaves no seam" {
  var mirrored = hood(4)
  for edit triangle in mirrored.triangles[16..] { triangle.swap(1, 2) }
  expect picture_of(mirrored) == picture_of(hood(4))
}

test "the picture shows the surface, however its triangles are wound, repeated or collapsed" {
  var rng = random.new(u64(each(0..4)))
  tidy = Mesh { ..hood(6), creases: sample.row_edges(6, 3) }
  var untidy = copy tidy
  for at, [a, b, c] in tidy.triangles {
    if rng.below(4) == 0 { untidy.triangles[at] = [a, c, b] }
    untidy.triangles.push(match rng.below(5) {
      0 => [b, c, a]
      1 => [c, b, a]
      2 => [a, a, b]
      3 => [c, a, c]
      else => [b, b, b]
    })
  }

  expect picture_of(untidy) == picture_of(tidy)
}

// Returns the part of a picture, below its headings, that isn't background.
fn share_covered(drawn: Picture) -> F64 {
  below = drawn.pixels[heading_height * drawn.width..]
  F64(below.count(shade => shade != background)) / F64(below.size)
}

test "a left and right pair of doors fills the picture, whether they're upright or lean in" {
  pair = obj.parse(each(upright_doors, leaning_doors))
  expect share_covered(picture_of(pair)) > 0.8
}

test "a closed door's picture shows its skin" {
  door = obj.parse(shut_door)
  var dented = copy door
  dented.positions[4].x += 5.0
  expect draw(door, dented, door) != picture_of(door)
}
