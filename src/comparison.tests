import vectors { vec3 }
import ./sample

test "each mesh is drawn in its own column" {
  flat = sample.sheet(2, 1, (x, y) => vec3(40.0 * x, y, 0.0))
  folded = sample.sheet(2, 1, (x, y) => vec3(40.0 * x, y, 0.25 - (x - 0.5).abs()))
  changed = each(0..3)
  var meshes = List.filled(3, flat)
  meshes[changed] = folded

  (before, after) = (draw(flat, flat, flat), draw(meshes[0], meshes[1], meshes[2]))
  var columns = Set<Int>()
  for at, shade in after.pixels {
    if shade != before.pixels[at] { columns.add(at % after.width / picture_width) }
  }

  expect columns.keys() == [changed]
}
