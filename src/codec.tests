import vectors { Vec3, vec3 }
import ./fixtures {
  Face, Layout, creased_dome, creases_for, crowded_tangle, loosened, slowly_welded, tangle_of,
  uneven_dome,
}
import ./mesh { sides }
import ./obj
import ./sample
import ./unit_normal { UnitNormal }

// No limit on tilt, and one that makes a dome's steps finer.
const limits: List<MaxTilt?> = [none, 0.01]

// This measures the decoded mesh for itself, and doesn't rely on the encoder's check.
fn expect_round_trip(original: Mesh, tolerance: Tolerance, max_tilt: MaxTilt? = none) {
  decoded = decode(encode(original, tolerance, max_tilt).bytes)
  if max_tilt is some(limit) { expect_tilts_within(original, decoded, tolerance, limit) }
  expect decoded.triangles == original.triangles
  expect decoded.creases == original.creases
  expect decoded.positions.size == original.positions.size
  for at, was in original.positions {
    now = decoded.positions[at]
    expect (now.x - was.x).hypot(now.y - was.y).hypot(now.z - was.z) <= tolerance
  }
}

// A plain model of the limit. Two directions of unit length are a chord apart.
fn expect_tilts_within(original: Mesh, decoded: Mesh, tolerance: F64, limit: F64) {
  for triangle in original.triangles {
    (was, now) = (facing(original, triangle), facing(decoded, triangle))
    is_thin = was.length() == 0.0 or sides(triangle).any(side => {
      base = (original.positions[side.high] - original.positions[side.low]).length()
      was.length() / base * limit.to_radians().sin() < tolerance / 1000.0
    })

    chord = (was / was.length() - now / now.length()).length()
    expect is_thin or chord <= 2.0 * (limit / 2.0).to_radians().sin()
  }
}

// The model has its own cross product, so that it shares no slip with the encoder's check.
fn facing(surface: Mesh, triangle: Triangle) -> Vec3<F64> {
  [a, b, c] = triangle
  (surface.positions[b] - surface.positions[a]).cross(surface.positions[c] - surface.positions[a])
}

test "any tangle of triangles and creases comes back within any tolerance, and any limit on tilt" (
  places: List<(i32, i16, i8)>,
  faces: List<Face>,
  tolerance: Tolerance,
  max_tilt: MaxTilt,
) {
  positions = places.map(((x, y, z)) => vec3(F64(x), F64(y), F64(z)) * 0.37 * tolerance)
  tangle = tangle_of([vec3(0.0, 0.0, 0.0)] + positions, faces)
  expect_round_trip(tangle, tolerance)
  expect_round_trip(tangle, tolerance, max_tilt)
}

test "strips that are barely thick enough are held, beside creases, at their tips and in hems" {
  (layout, limit) = (each(Layout.all), each(0.01, 1.0, 45.0))
  (tolerance, reach) = each((0.01, 0.0), (0.099_9, 0.0), (1e-30, 9e8), (1e30, 9e8))

  // Rows 3 to 6 are that close together, on a sheet that slants across the grid.
  narrow = 1.000_7e-3 / limit.to_radians().sin()
  strips = sample.sheet(8, 8, (across, up) => {
    row = 8.0 * up
    (x, y) = (4000.0 * across, 300.0 * (min(row, 3.0) + max(row - 6.0, 0.0)))
    along = vec3(0.6, 0.8, 0.0) * x + vec3(0.48, -0.36, 0.8) * 90.0 * (x / 900.0).sin()
    (along + vec3(-0.64, 0.48, 0.6) * (y + narrow * row) + vec3(reach, -reach, 0.0)) * tolerance
  })

  thin_below = tilt.thin_below(tolerance, limit)
  expect not strips.triangles.any(triangle => tilt.is_too_thin(strips, triangle, thin_below))
  expect_round_trip(Mesh { ..strips, creases: creases_for(layout, 8) }, tolerance, limit)
}

test "a triangle that's too thin, or a limit that's met anyway, costs nothing" {
  var dome = uneven_dome(8)
  dome.positions[1] = dome.positions[0] + vec3(0.000_1, 0.0, 0.0)
  expect encode(dome, 0.1, 10.0).bytes == encode(dome, 0.1).bytes
}

test "panels come back within tight and loose tolerances" {
  expect_round_trip(each(sample.fender(12), uneven_dome(16)), each(0.000_002, 0.17, 5000.0))
}

test "an empty mesh, and one that spans the whole grid, come back" {
  expect_round_trip(Mesh { positions: [], triangles: [] }, 1.0)

  far = vec3(999_999_000.0, -999_999_000.0, 0.0)
  expect_round_trip(Mesh { positions: [far, -far, far], triangles: [[0, 1, 2]] }, 0.999_999)
  expect encode(Mesh { positions: [far / 2, far], triangles: [] }, 0.9) fails :out_of_reach(1)
}

fn expect_to_decode_as_welded(original: Mesh, tolerance: Tolerance, max_tilt: MaxTilt?) {
  expect_round_trip(original, tolerance, max_tilt)

  welded = slowly_welded(original)
  (own, model) = (encode(original, tolerance, max_tilt), encode(welded, tolerance, max_tilt))
  expect own.anchor_count == model.anchor_count

  (decoded, expected) = (decode(own.bytes), decode(model.bytes))
  for at, position in original.positions {
    kept = welded.positions.find(position) else panic("its first copy is kept")
    expect decoded.positions[at] == expected.positions[kept]
  }
}

test "in any tangle, each vertex decodes to just where it does in the welded mesh" (
  places: List<(u8, u8)>,
  faces: List<Face>,
  max_tilt: MaxTilt,
) {
  expect_to_decode_as_welded(crowded_tangle(places, faces), 0.3, none)
  expect_to_decode_as_welded(crowded_tangle(places, faces), 0.3, max_tilt)
}

test "loose triangles decode as the welded mesh does, with any creases marked on one side" {
  dome = Mesh { ..uneven_dome(16), creases: creases_for(each(Layout.all), 16) }
  expect_to_decode_as_welded(loosened(dome), 0.0164, each(limits))
}

test "a vertex that's out of reach is named by its own number, after any copies" {
  (near, far) = (vec3(1.0, 2.0, 3.0), vec3(2e9, 0.0, 0.0))
  expect encode(Mesh { positions: [near, near, far, far], triangles: [] }, 1.0) fails :out_of_reach(
    2
  )
}

// The grid is coarsest beside the tolerance at a power of ten, and floats are coarsest far out.
test "in a decoded file, each anchor is within a ten-thousandth of the tolerance" {
  (tolerance, scale) =
    each((0.01, 1.0), (0.016_4, 1.0), (0.099_999_9, 5.0), (1e-30, 1e-28), (1e30, 1e32))
  shift = vec3(0.999, -0.999, 0.5) * each(0.0, 1e9) * tolerance
  dome = uneven_dome(24)
  positions = dome.positions.map(position => position * scale + shift)
  encoded = encode(
    Mesh { ..dome, positions, creases: creases_for(each(Layout.plain, :half), 24) },
    tolerance,
  )

  // One anchor is there from the start, and the rest were added where the shape wandered.
  anchored = read_contents(encoded.bytes).anchored_vertices()
  expect anchored.size > 1 and anchored.size == encoded.anchor_count

  decoded = decode(encoded.bytes)
  for vertex in anchored {
    (was, now) = (positions[vertex], decoded.positions[vertex])
    expect (now.x - was.x).hypot(now.y - was.y).hypot(now.z - was.z) <= tolerance / 10_000.0
  }
}

// Dents the vertices that `is_dented` picks by column and row, on a dome of 16 by 16 cells, and
// expects that they alone change in the decoded file.
fn expect_dent_to_stay(layout: Layout, is_dented: fn(Int, Int) -> Bool) {
  dome = Mesh { ..uneven_dome(16), creases: creases_for(layout, 16) }
  var dented = copy dome
  for at, edit position in dented.positions {
    if is_dented(at % 17, at / 17) { position.z -= 0.7001 * F64(1 + at % 7) }
  }

  for max_tilt in limits {
    before = decode(encode(dome, 0.0164, max_tilt).bytes)
    after = decode(encode(dented, 0.0164, max_tilt).bytes)
    for at, position in before.positions {
      expect (after.positions[at] != position) == is_dented(at % 17, at / 17)
    }
  }
}

test "a dent stays inside a closed crease, or outside it" {
  expect_dent_to_stay(each(Layout.ring, :spoked_ring), (x, y) => 4 < x < 12 and 4 < y < 12)
  expect_dent_to_stay(:ring, (x, y) => not (4 <= x <= 12 and 4 <= y <= 12))
}

test "a dent doesn't get past a junction, or a second crease one edge away" {
  (right, up) = (each(-1, 1), each(-1, 1))
  expect_dent_to_stay(:cross, (x, y) => (x - 8).sign() == right and (y - 8).sign() == up)
  expect_dent_to_stay(:tee, (x, y) => (x - 8).sign() == right and y < 8)
  expect_dent_to_stay(:hem, (_, y) => if up > 0 { y > 8 } else { y < 9 })
}

test "a dent that squeezes the triangles beside a crease doesn't get past it" {
  layout = each(Layout.across, :hem)
  dome = Mesh { ..uneven_dome(16), creases: creases_for(layout, 16) }
  var dented = copy dome
  for at in 9 * 17..10 * 17 {
    dented.positions[at] = dome.positions[at - 17].mix(dome.positions[at], 0.002)
  }

  (before, after) = (encode(dome, 0.1, 1.0), encode(dented, 0.1, 1.0))
  expect after.decoded.positions[..9 * 17] == before.decoded.positions[..9 * 17]

  // A hem's vertices are all on creases, which were exact already.
  if layout is :across { expect after.bytes.size > before.bytes.size }
}

test "bending one crease changes none of the others that it meets" {
  expect_dent_to_stay(:cross, (x, _) => x < 8)
  expect_dent_to_stay(:tee, (_, y) => y < 8)
  expect_dent_to_stay(:spoked_ring, (x, y) => not (4 <= x <= 12 and 4 <= y <= 12))
}

// Returns the normal of each corner of the decoded mesh.
fn decoded_normals(original: Mesh, tolerance: Tolerance) -> List<UnitNormal> {
  bytes = encode(original, tolerance).bytes
  (decoded, shading) = decode_with_normals(bytes)
  expect decoded == decode(bytes)
  shading.of_corners.map(index => shading.normals[index])
}

test "any tangle has the normals of its welded mesh" (places: List<(u8, u8)>, faces: List<Face>) {
  tangle = crowded_tangle(places, faces)
  expect decoded_normals(tangle, 0.3) == decoded_normals(slowly_welded(tangle), 0.3)
}

test "loose triangles have the welded mesh's normals, whichever side a crease is marked on" {
  dome = Mesh { ..uneven_dome(8), creases: creases_for(each(Layout.all), 8) }
  loose = loosened(Mesh { ..dome, triangles: each(dome.triangles, dome.triangles.reversed()) })
  expect decoded_normals(loose, 0.1) == decoded_normals(slowly_welded(loose), 0.1)
}

test "a dent changes no normal beyond a crease, even on the crease itself" {
  dome = Mesh { ..uneven_dome(8), creases: creases_for(each(Layout.across, :hem, :tee, :cross), 8) }
  var dented = copy dome
  for edit position in dented.positions[..4 * 9] { position.z -= 7.0 }

  // Rows 0 to 3 have the first half of the corners, and the crease is along row 4.
  (before, after) = (decoded_normals(loosened(dome), 0.1), decoded_normals(loosened(dented), 0.1))
  half = before.size / 2
  expect after[half..] == before[half..] and after[half - 1] != before[half - 1]
}

test "vertices that are merely close don't share a normal, even if they decode alike" {
  dome = uneven_dome(4)
  lining = dome.positions.map(position => position + vec3(0.0, 0.0, 1e-12))
  lined = Mesh {
    positions: dome.positions + lining,
    triangles: dome.triangles + dome.triangles.map(([a, b, c]) => [a + 25, b + 25, c + 25]),
  }

  decoded = decode(encode(lined, 0.1).bytes)
  expect decoded.positions[..25] == decoded.positions[25..]
  expect decoded_normals(lined, 0.1) == decoded_normals(dome, 0.1) + decoded_normals(dome, 0.1)
}

test "any changed, missing or extra byte is noticed" {
  bytes = encode(each(creased_dome(3), loosened(creased_dome(3))), 0.1).bytes
  for at in 0..bytes.size {
    var changed = copy bytes
    changed[at] ^= 0x10
    for damaged in [changed[..], bytes[..at]] {
      if at < 4 {
        expect decode(damaged) fails :not_a_panel
      } else {
        expect decode(damaged) fails :damaged
      }
    }
  }

  expect decode(bytes + [0]) fails :damaged
}

test "a forged file with a correct checksum doesn't crash the decoder" {
  (original, has_copies) =
    each((creased_dome(2), false), (uneven_dome(2), false), (loosened(creased_dome(2)), true))
  bytes = encode(original, 0.1).bytes
  body = bytes[header_size..bytes.size - checksum_size]
  expect wrap_body(has_copies, 0.1, body) == bytes
  expect decode(wrap_body(has_copies, F64.nan(), body)) fails :damaged
  expect decode(wrap_body(has_copies, 0.1, body + [0])) fails :damaged

  for bit in 0..8 * body.size {
    var forged = copy body
    forged[bit / 8] ^= u8(1) << (bit % 8)
    _ = decode(wrap_body(has_copies, 0.1, forged)) catch :damaged { continue }
    _ = decode_with_normals(wrap_body(has_copies, 0.1, forged))
  }
}

// This is the sample with 30 rows, at a tolerance of 0.17. If the test fails, people's saved files
// would decode to another shape, so the change needs a new signature.
const saved_fender: [u8] = embed "../test/fender.sbp"

test "a saved file still decodes to exactly the same mesh" {
  expect crc.crc32(0, obj.write(decode(saved_fender))) == 0xe167b8c6
}

// This is the mesh of the two patches in commands/seams.tests, at 0.5, from before meshes were
// welded.
const saved_open_seam: [u8] = embed "../test/open_seam.sbp"

test "a saved file from before welding still decodes to exactly the same mesh" {
  expect crc.crc32(0, obj.write(decode(saved_open_seam))) == 0x062f6500
}

test "saved files get one normal for each vertex, or two along the fender's crease" {
  (saved, split_count) = each((saved_fender, 61), (saved_open_seam, 0))
  (decoded, shading) = decode_with_normals(saved)
  expect obj.parse(obj.write(decoded, shading)) == decode(saved)

  var named = Set<(Vertex, Size)>()
  for corner, index in shading.of_corners {
    named.add((decoded.triangles[corner / 3][corner % 3], index))
  }

  expect named.size == decoded.positions.size + split_count
}
