test "each sheet is wound the way that most of it goes" {
  expect wind_alike([[0, 2, 1], [2, 1, 3], [2, 3, 4], [7, 6, 5]])
    == [[0, 1, 2], [2, 1, 3], [2, 3, 4], [7, 6, 5]]
}

test "sides are matched in pairs, and not where a third triangle joins them" {
  expect match_sides([[0, 1, 2], [2, 1, 3]]) == [none, 3, none, 1, none, none]
  expect match_sides([[0, 1, 2], [2, 1, 3], [1, 2, 4]]).all(side => side is none)
}

test "any tangle keeps each of its triangles once" (faces: List<(u8, u8, u8)>) {
  listed: List<Triangle> = faces.map(((a, b, c)) => [u32(a % 6), u32(b % 6), u32(c % 6)])
  kept = wind_alike(listed).map(triangle => triangle.sorted())
  expect kept == Set.of(listed.map(triangle => triangle.sorted())).keys()
}
