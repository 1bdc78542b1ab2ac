import ./fixtures { roof }
import ./sample

fn is_flat_shaded(surface: Mesh) -> Bool {
  found = corner_normals(surface)
  found.size.all_below(corner => {
    own = area_normal(corners_in(surface, surface.triangles[corner / 3])).normalize_or_zero()
    (found[corner] - own).length() < 1e-12
  })
}

test "normals are smoothed across a fold, unless it's marked as a crease" {
  expect not is_flat_shaded(roof(1.0))
  expect is_flat_shaded(Mesh { ..roof(1.0), creases: sample.row_edges(2, 1) })
}

test "collapsed triangles on both sides of a crease don't carry a normal across it" {
  creased = Mesh { ..roof(1.0), creases: sample.row_edges(2, 1) }
  collapsed = Mesh { ..creased, triangles: creased.triangles + [[4, 4, 1], [4, 4, 7]] }
  expect corner_normals(collapsed)[..3 * creased.triangles.size] == corner_normals(creased)
}
