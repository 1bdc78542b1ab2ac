import vectors { vec3 }
import ./fixtures { creased_dome, uneven_dome }
import ./obj
import ./sample

// This measures the decoded mesh for itself, and doesn't rely on the encoder's check.
fn expect_round_trip(original: Mesh, tolerance: Tolerance) {
  decoded = decode(encode(original, tolerance).bytes)
  expect decoded.triangles == original.triangles
  expect decoded.creases == original.creases
  expect decoded.positions.size == original.positions.size
  for at, was in original.positions {
    now = decoded.positions[at]
    expect (now.x - was.x).hypot(now.y - was.y).hypot(now.z - was.z) <= tolerance
  }
}

test "any tangle of triangles and creases comes back within any tolerance" (
  places: List<(i32, i16, i8)>,
  faces: List<(u8, u8, u8, Bool)>,
  tolerance: Tolerance,
) {
  var tangle = Mesh { positions: [vec3(0.0, 0.0, 0.0)], triangles: [] }
  for (x, y, z) in places {
    tangle.positions.push(vec3(F64(x), F64(y), F64(z)) * 0.37 * tolerance)
  }

  count = u32(tangle.positions.size)
  for (a, b, c, is_creased) in faces {
    tangle.triangles.push([a % count, b % count, c % count])
    if is_creased { tangle.creases.push(Edge(a % count, b % count)) }
  }

  expect_round_trip(tangle, tolerance)
}

test "panels come back within tight and loose tolerances" {
  expect_round_trip(each(sample.fender(12), uneven_dome(16)), each(0.000_002, 0.17, 5000.0))
}

test "an empty mesh, and one that spans the whole grid, come back" {
  expect_round_trip(Mesh { positions: [], triangles: [] }, 1.0)

  far = vec3(999_999_000.0, -999_999_000.0, 0.0)
  expect_round_trip(Mesh { positions: [far, -far, far], triangles: [[0, 1, 2]] }, 0.999_999)
  expect encode(Mesh { positions: [far / 2, far], triangles: [] }, 0.9) fails :out_of_reach(1)
}

test "any changed, missing or extra byte is noticed" {
  bytes = encode(creased_dome(3), 0.1).bytes
  for at in 0..bytes.size {
    var changed = copy bytes
    changed[at] ^= 0x10
    for damaged in [changed[..], bytes[..at]] {
      if at < 4 {
        expect decode(damaged) fails :not_a_panel
      } else {
        expect decode(damaged) fails :damaged
      }
    }
  }

  expect decode(bytes + [0]) fails :damaged
}

test "a forged file with a correct checksum doesn't crash the decoder" {
  bytes = encode(each(creased_dome(2), uneven_dome(2)), 0.1).bytes
  body = bytes[header_size..bytes.size - checksum_size]
  expect decode(wrap_body(F64.nan(), body)) fails :damaged
  expect decode(wrap_body(0.1, body + [0])) fails :damaged

  for bit in 0..8 * body.size {
    var forged = copy body
    forged[bit / 8] ^= u8(1) << (bit % 8)
    _ = decode(wrap_body(0.1, forged)) catch :damaged { continue }
  }
}

// This is the sample with 30 rows, at a tolerance of 0.17. If the test fails, people's saved files
// would decode to another shape, so the change needs a new signature.
const saved_fender: [u8] = embed "../test/fender.sbp"

test "a saved file still decodes to exactly the same mesh" {
  expect crc.crc32(0, obj.write(decode(saved_fender))) == 0xe167b8c6
}
