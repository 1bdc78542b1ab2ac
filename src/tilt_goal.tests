import ./fixtures { Layout, creases_for, pieces_of, uneven_dome }
import ./mesh { Mesh }

test "each triangle is the facet of one surface, unless all of its corners are on creases" {
  dome = Mesh { ..uneven_dome(8), creases: creases_for(each(Layout.all), 8) }
  all_pieces = pieces_of(dome)
  var found = List<Triangle>()
  for at, goal in for_pieces(all_pieces, dome.triangles, dome.positions.size, 1.0) {
    vertices = all_pieces[at].vertices + all_pieces[at].border.map(link => link.vertex)
    for [a, b, c] in goal.facets { found.push([vertices[a], vertices[b], vertices[c]]) }
  }

  on_creases = dome.creases.flat_map(crease => [crease.low, crease.high].list())
  expected = dome.triangles.filter(triangle => not triangle.all(vertex => on_creases.has(vertex)))
  expect found.size == expected.size and Set.of(found) == Set.of(expected)
}

// Lifts the peak of a triangle with this height. At 30 degrees, one that's under 20 is too thin.
fn ratio_after_lift(height: Int, lift: Int) -> F64 {
  goal = TiltGoal { max_tilt: 30.0, facets: [[0, 1, 2]] }
  base: List<Point> = [[0, 0, 0], [90_000, 0, 0]]
  goal.worst_ratio(base + [[500, height, 0]], base + [[500, height, lift]], 10_000)
}

test "a large facet may use nearly all of the limit" {
  expect ratio_after_lift(10_000, 5_760) < 1.0 < ratio_after_lift(10_000, 5_774)
}

test "a narrow facet leaves room for snapping, and is held if it may have been thick enough" {
  expect ratio_after_lift(20, 8) < 1.0 < ratio_after_lift(20, 10)
  expect ratio_after_lift(19, 999) > 1.0
  expect ratio_after_lift(each(0, 17), 999) == 0.0
}
