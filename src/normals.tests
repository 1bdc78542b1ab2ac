import ./sample

// Two planes that meet along the middle row.
fn roof(slope: F64) -> Mesh {
  sample.sheet(2, 2, (x, y) => vec3(x, y, -slope * (y - 0.5).abs()))
}

fn is_flat_shaded(surface: Mesh) -> Bool {
  found = corner_normals(surface)
  found.size.all_below(corner => {
    own = area_normal(surface, surface.triangles[corner / 3]).normalize_or_zero()
    (found[corner] - own).length() < 1e-12
  })
}

test "normals are smoothed across a fold, unless it's marked as a crease" {
  expect not is_flat_shaded(roof(1.0))
  expect is_flat_shaded(Mesh { ..roof(1.0), creases: sample.row_edges(2, 1) })
}

test "tilt is measured in degrees" {
  expect mean_tilt(roof(1.0), roof(1.0)) == 0.0
  expect mean_tilt(roof(0.0), roof(1.0)) is some(tilt) and tilt.is_near(45.0, 1e-9)

  collapsed = sample.sheet(2, 2, (x, _) => vec3(x, 0.0, 0.0))
  expect mean_tilt(roof(0.0), collapsed) == 90.0
  expect mean_tilt(collapsed, roof(0.0)) is none
}

test "collapsed triangles on both sides of a crease don't carry a normal across it" {
  creased = Mesh { ..roof(1.0), creases: sample.row_edges(2, 1) }
  collapsed = Mesh { ..creased, triangles: creased.triangles + [[4, 4, 1], [4, 4, 7]] }
  expect corner_normals(collapsed)[..3 * creased.triangles.size] == corner_normals(creased)
}
