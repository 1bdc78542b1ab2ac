// Turns a mesh into a panel file, and back. The file has:
//
//   4 bytes   "SBP1", or "SBP2" if some vertices are copies of others
//   8 bytes   the tolerance, as a little-endian F64, which sets the grid
//   the body  range coded: the numbers of places, triangles and creases, the welded triangles, the
//             copies if it's SBP2, the creases as the input numbered them, and the pieces
//   4 bytes   the CRC-32 of all that, little-endian
//
// The pieces are the welded mesh's. In SBP1 each vertex has a place of its own, even in a file from
// before meshes were welded.
import crc
import ./copy_stream
import ./fit { CodedPiece, is_anchored }
import ./geometry
import ./grid { Grid, Point, Tolerance }
import ./mesh { Edge, Mesh, Position, Triangle, Vertex }
import ./piece_stream
import ./pieces { Piece, is_cut }
import ./range_coder { Damaged, Decoder, Encoder, NumberModel, max_bits_per_byte }
import ./shading { Shading }
import ./tilt { MaxTilt }
import ./tilt_goal { TiltGoal }
import ./triangle_stream
import ./welding { Welding }

const signature_size = 4
const header_size = signature_size + 8
const checksum_size = 4

fn signature(has_copies: Bool) -> Str {
  if has_copies { "SBP2" } else { "SBP1" }
}

pub type EncodeError = out_of_reach(Size) | unstable | too_tilted(Size)

pub EncodeError is Shown {
  fn text(self) -> Text {
    match self {
      :out_of_reach(at) => "vertex {at + 1} has a coordinate over a billion times the tolerance"
      :unstable => "the solver can't bring this mesh within the tolerance"
      :too_tilted(at) => "triangle {at + 1} can't be kept within the limit on tilt"
    }
  }
}

pub type DecodeError = not_a_panel | damaged

pub DecodeError is Shown {
  fn text(self) -> Text {
    match self {
      :not_a_panel => "the input isn't a panel file"
      :damaged => "the panel file is damaged"
    }
  }
}

// What a panel file holds, before any shape is worked out from it.
type Contents {
  grid: Grid,
  welding: Welding,
  triangles: List<Triangle>,
  creases: List<Edge>,
  all_pieces: List<Piece>,
  coded: List<CodedPiece>,
}
  // The decoder cuts the welded mesh at the very creases that it returns.
  claim @all_pieces == split_welded(@welding, @triangles, @creases)
  claim is_cut(@all_pieces, @welding.first_copies.size) and @coded.size == @all_pieces.size

fn split_welded(welding: Welding, triangles: [Triangle], creases: [Edge]) -> List<Piece> {
  place_count = welding.first_copies.size
  pieces.split(place_count, welding.weld_triangles(triangles), welding.weld_creases(creases))
}

pub data Encoded { bytes: List<u8>, decoded: Mesh, anchor_count: Size }

pub fn encode(original: Mesh, tolerance: Tolerance, max_tilt: MaxTilt? = none) -> Encoded
    fails EncodeError {
  // These hold because the bytes are decoded and checked before they're returned.
  claim if succeeds { identical(decode(result.bytes), result.decoded) }
  claim if succeeds { is_faithful(original, result.decoded, tolerance) }
  claim if succeeds {
    tilt.is_within(original, result.decoded, tolerance, max_tilt)
  }

  // Vertices that go in at the same place come back at exactly the same place.
  claim if succeeds {
    every a, here in original.positions {
      every b, there in original.positions {
        if here == there {
          identical(result.decoded.positions[a], result.decoded.positions[b])
        }
      }
    }
  }

  // These are checked too. The file has just the welding, offsets and anchors that were chosen, and
  // each anchored vertex decodes to within a ten-thousandth of the tolerance.
  claim if succeeds {
    (saved, own_grid) = (read_contents(result.bytes), Grid(tolerance))
    saved.welding == Welding(original.positions)
      and saved.coded == geometry.encode(
        saved.all_pieces,
        snap_places(own_grid, original.positions, saved.welding),
        own_grid.radius(),
        tilt_goals(saved.all_pieces, saved.welding, original.triangles, max_tilt),
      )
  }

  claim if succeeds {
    every vertex in read_contents(result.bytes).anchored_vertices() {
      (result.decoded.positions[vertex] - original.positions[vertex]).length()
        <= tolerance / 10_000.0
    }
  }

  grid = Grid(tolerance)
  welding = Welding(original.positions)
  points = snap_places(grid, original.positions, welding)
  all_pieces = split_welded(welding, original.triangles, original.creases)
  goals = tilt_goals(all_pieces, welding, original.triangles, max_tilt)
  coded = geometry.encode(all_pieces, points, grid.radius(), goals) catch _ { fail :unstable }

  body = write_body(original, welding, all_pieces, coded)
  bytes = wrap_body(welding.has_copies(), tolerance, body)

  saved = read_contents(bytes) catch _ { panic("the encoder's own output can't be read") }
  if saved.welding != welding { panic("the file doesn't have the copies that were found") }
  if saved.coded != coded { panic("the file doesn't have the code that was chosen") }

  decoded = saved.solve().whole catch _ { panic("the encoder's own output doesn't decode") }
  if not is_faithful(original, decoded, tolerance) { panic("the decoded mesh isn't faithful") }
  if tilt.find_too_tilted(original, decoded, tolerance, max_tilt) is some(at) {
    fail :too_tilted(at)
  }

  // The file was cut into the pieces that were coded.
  prove saved.all_pieces == all_pieces

  anchored = saved.anchored_vertices()
  for vertex in anchored {
    error = (decoded.positions[vertex] - original.positions[vertex]).length()
    if not error <= tolerance / 10_000.0 { panic("an anchor doesn't hold its vertex") }
  }

  Encoded { bytes, decoded, anchor_count: anchored.size }
}

pub fn is_faithful(original: Mesh, decoded: Mesh, tolerance: Tolerance) -> Bool {
  claim result
    == (decoded.triangles == original.triangles
      and decoded.creases == original.creases
      and decoded.positions.size == original.positions.size
      and every at, position in original.positions {
        (decoded.positions[at] - position).length() <= tolerance
      })

  if decoded.triangles != original.triangles or decoded.creases != original.creases { return false }
  if decoded.positions.size != original.positions.size { return false }
  original.positions.size.all_below(at => {
    (decoded.positions[at] - original.positions[at]).length() <= tolerance
  })
}

fn snap_places(grid: Grid, positions: [Position], welding: Welding) -> List<Point>
    fails EncodeError {
  welding.first_copies.map(
    vertex => grid.snap(positions[vertex]) else fail EncodeError.out_of_reach(vertex)
  )
}

fn tilt_goals(
  all_pieces: [Piece],
  welding: Welding,
  triangles: [Triangle],
  max_tilt: MaxTilt?,
) -> List<TiltGoal> {
  limit = max_tilt else return []
  tilt_goal.for_pieces(
    all_pieces,
    welding.weld_triangles(triangles),
    welding.first_copies.size,
    limit,
  )
}

fn write_body(
  original: Mesh,
  welding: Welding,
  all_pieces: [Piece],
  coded: [CodedPiece],
) -> List<u8> {
  place_count = welding.first_copies.size
  var body = Encoder(), counts = NumberModel()
  for count in [place_count, original.triangles.size, original.creases.size] {
    body.put_number(edit counts, count)
  }

  triangle_stream.write(edit body, welding.weld_triangles(original.triangles), place_count)
  if welding.has_copies() { copy_stream.write(edit body, welding, original.triangles) }
  write_creases(edit body, original.creases)
  piece_stream.write(edit body, all_pieces, coded)
  body.finish()
}

fn wrap_body(has_copies: Bool, tolerance: F64, body: [u8]) -> List<u8> {
  var bytes = copy signature(has_copies).bytes
  bytes.put_le64(tolerance.bits())
  bytes.extend(body)
  bytes.put_le32(crc.crc32(0, bytes))
  bytes
}

pub fn decode(bytes: [u8]) -> Mesh fails DecodeError {
  // Only a file that ends with the checksum of all its other bytes is decoded.
  claim if succeeds {
    bytes.size >= 4 and bytes.le32(bytes.size - 4) == crc.crc32(0, bytes[..bytes.size - 4])
  }

  read_contents(bytes).solve().whole
}

// The copies are those that the file records, since vertices that were merely close may decode to
// the same place.
pub fn decode_with_normals(bytes: [u8]) -> (Mesh, Shading) fails DecodeError {
  claim if succeeds { identical(result.0, decode(bytes)) }

  saved = read_contents(bytes)
  Solved { whole, points } = saved.solve()
  triangles = saved.welding.weld_triangles(whole.triangles)
  shading = Shading(points, triangles, saved.welding.weld_creases(whole.creases))
  (whole, shading)
}

fn read_contents(bytes: [u8]) -> Contents fails DecodeError {
  has_copies = bytes.starts_with(signature(has_copies: true))
  if not bytes.starts_with(signature(has_copies)) { fail :not_a_panel }
  end = bytes.size - checksum_size
  if end < header_size or crc.crc32(0, bytes[..end]) != bytes.load_le32(end) { fail :damaged }

  tolerance = Tolerance.of(F64.from_bits(bytes.load_le64(signature_size))) else fail :damaged
  read_body(bytes[header_size..end], Grid(tolerance), has_copies) catch _ { fail :damaged }
}

fn read_body(bytes: [u8], grid: Grid, has_copies: Bool) -> Contents {
  var body = Decoder(bytes), counts = NumberModel()

  // Everything that's counted takes at least a bit, so a false count is caught before it's used.
  count_limit = min(bytes.size * max_bits_per_byte, 1 << 32)
  place_count = body.number_below(edit counts, count_limit)
  triangle_count = body.number_below(edit counts, count_limit)
  crease_count = body.number_below(edit counts, count_limit)

  welded = triangle_stream.read(edit body, triangle_count, place_count)
  (welding, triangles) = if has_copies {
    copy_stream.read(edit body, welded, place_count)
  } else {
    (Welding.apart(place_count), welded)
  }

  creases = read_creases(edit body, crease_count, welding.places.size)
  all_pieces = split_welded(welding, triangles, creases)
  coded = piece_stream.read(edit body, all_pieces)
  if not body.is_at_end() { fail Damaged {} }

  Contents { grid, welding, triangles, creases, all_pieces, coded }
}

// `points` has the grid point of each place.
type Solved { whole: Mesh, points: List<Point> }

fn Contents.solve(self) -> Solved fails DecodeError {
  // Nothing moves a point after it's decoded, so what's proved of points is true of positions.
  claim if succeeds {
    result.points == geometry.decode(@all_pieces, @coded, @welding.first_copies.size)
      and every vertex, place in @welding.places {
        identical(result.whole.positions[vertex], @grid.position(result.points[place]))
      }
  }

  claim if succeeds {
    result.whole.positions.size == @welding.places.size
      and result.whole.triangles == @triangles
      and result.whole.creases == @creases
  }

  // The encoder never writes a piece that's unstable, so one of those is damage too.
  points = geometry.decode(@all_pieces, @coded, @welding.first_copies.size) catch _ {
    fail :damaged
  }

  positions = @welding.places.map(place => @grid.position(points[place]))
  Solved { whole: Mesh { positions, triangles: @triangles, creases: @creases }, points }
}

// Returns the first copy at each anchored place.
fn Contents.anchored_vertices(self) -> List<Vertex> {
  // The check on precision goes by this list, so it has to leave out no anchor.
  claim every at, piece in @all_pieces {
    every member, place in piece.vertices {
      if is_anchored(member, piece, @coded[at]) { result.has(@welding.first_copies[place]) }
    }
  }

  var anchored = List<Vertex>()
  for at, piece in @all_pieces {
    if piece.is_loose() { anchored.push(@welding.first_copies[piece.vertices[0]]) }
    for anchor in @coded[at].anchors {
      anchored.push(@welding.first_copies[piece.vertices[anchor.member]])
    }
  }

  anchored
}

// Creases mostly come in chains, so each end is stored as a jump from the end before it.
fn write_creases(edit body: Encoder, creases: [Edge]) {
  var starts = NumberModel(), lengths = NumberModel(), last = 0
  for crease in creases {
    body.put_number(edit starts, crease.low - last)
    body.put_number(edit lengths, crease.high - crease.low)
    last = crease.high
  }
}

fn read_creases(edit body: Decoder, count: Size, vertex_count: Size) -> List<Edge> {
  var starts = NumberModel(), lengths = NumberModel(), last = 0, creases = List<Edge>()
  for _ in 0..count {
    low = last + body.number(edit starts)
    if not 0 <= low < vertex_count { fail Damaged {} }
    last = low + body.number_below(edit lengths, vertex_count - low)
    creases.push(Edge(Vertex(low), Vertex(last)))
  }

  creases
}
