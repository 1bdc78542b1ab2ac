import ./sample

// Expects the triangles to read back, and returns their bytes.
fn round_trip(triangles: [Triangle], vertex_count: Size) -> List<u8> {
  var encoder = Encoder()
  write(edit encoder, triangles, vertex_count)
  bytes = encoder.finish()

  var decoder = Decoder(bytes)
  expect read(edit decoder, triangles.size, vertex_count) == triangles
  expect decoder.is_at_end()
  bytes
}

test "any triangles read back, even repeated or degenerate ones" (
  corners: List<(u8, u8, u8)>,
  last_vertex: u8,
) {
  count = u32(last_vertex) + 1
  _ = round_trip(corners.map(((a, b, c)) => [a % count, b % count, c % count]), count)
}

test "a regular mesh takes under half a bit for each triangle" {
  fender = sample.fender(40)
  expect 8 * round_trip(fender.triangles, fender.positions.size).size < fender.triangles.size / 2
}

test "a corner that isn't one of the vertices is refused" {
  bytes = round_trip([[0, 1, 9]], 10)
  var decoder = Decoder(bytes)
  expect read(edit decoder, 1, each(0, 1, 9)) fails Damaged {}
}
