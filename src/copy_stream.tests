import ./fixtures { Face, crowded_tangle, loosened }
import ./mesh { Mesh }
import ./sample

// Expects the mesh's copies and triangles to read back, and returns their bytes.
fn round_trip(whole: Mesh) -> List<u8> {
  welding = Welding(whole.positions)
  var encoder = Encoder()
  write(edit encoder, welding, whole.triangles)
  bytes = encoder.finish()

  var decoder = Decoder(bytes)
  welded = welding.weld(whole)
  expect read(edit decoder, welded.triangles, welded.positions.size) == (welding, whole.triangles)
  expect decoder.is_at_end()
  bytes
}

test "any copies read back, even unused ones, or several in one triangle" (
  places: List<(u8, u8)>,
  faces: List<Face>,
) {
  _ = round_trip(crowded_tangle(places, faces))
}

test "a regular mesh of loose triangles takes under half a bit for each vertex" {
  loose = loosened(sample.fender(20))
  expect 8 * round_trip(loose).size < loose.positions.size / 2
}

test "copies that don't fit the welded mesh are refused" {
  // The welded triangles are [0, 1, 2] and [0, 2, 3], and vertices 3 and 4 are copies of 0 and 2.
  bytes = round_trip(Mesh {
    positions: [0, 1, 2, 0, 2, 3].map(x => sample.fender(2).positions[x]),
    triangles: [[0, 1, 2], [3, 4, 5]],
  })

  // In the last, a copy would come before the first vertex at its place.
  (second, place_count): (Triangle, Size) = each(([0, 2, 1], 3), ([0, 2, 3], 5), ([3, 2, 0], 4))
  var decoder = Decoder(bytes)
  expect read(edit decoder, [[0, 1, 2], second], place_count) fails Damaged {}
}
