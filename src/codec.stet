// Turns a mesh into a panel file, and back. The file has:
//
//   4 bytes   "SBP1"
//   8 bytes   the tolerance, as a little-endian F64, which sets the grid
//   the body  range coded: the numbers of vertices, triangles and creases, then the triangles, the
//             creases and the pieces
//   4 bytes   the CRC-32 of all that, little-endian
import crc
import ./fit { CodedPiece, is_anchored }
import ./geometry
import ./grid { Grid, Point, Tolerance }
import ./mesh { Edge, Mesh, Position, Triangle, Vertex }
import ./piece_stream
import ./pieces { Piece, is_cut }
import ./range_coder { Damaged, Decoder, Encoder, NumberModel, max_bits_per_byte }
import ./triangle_stream

const signature = "SBP1"
const header_size = signature.size + 8
const checksum_size = 4

pub type EncodeError = out_of_reach(Size) | unstable

pub EncodeError is Shown {
  fn text(self) -> Text {
    match self {
      :out_of_reach(at) => "vertex {at + 1} has a coordinate over a billion times the tolerance"
      :unstable => "the solver can't bring this mesh within the tolerance"
    }
  }
}

pub type DecodeError = not_a_panel | damaged

pub DecodeError is Shown {
  fn text(self) -> Text {
    match self {
      :not_a_panel => "the input isn't a panel file"
      :damaged => "the panel file is damaged"
    }
  }
}

// What a panel file holds, before any shape is worked out from it.
type Contents {
  grid: Grid,
  vertex_count: Size,
  triangles: List<Triangle>,
  creases: List<Edge>,
  all_pieces: List<Piece>,
  coded: List<CodedPiece>,
}
  // The decoder cuts the mesh at the very creases that it returns.
  claim @all_pieces == pieces.split(@vertex_count, @triangles, @creases)
  claim is_cut(@all_pieces, @vertex_count) and @coded.size == @all_pieces.size

pub data Encoded { bytes: List<u8>, decoded: Mesh, anchor_count: Size }

pub fn encode(original: Mesh, tolerance: Tolerance) -> Encoded fails EncodeError {
  // These hold because the bytes are decoded and checked before they're returned.
  claim if succeeds { identical(decode(result.bytes), result.decoded) }
  claim if succeeds { is_faithful(original, result.decoded, tolerance) }

  // Vertices that go in at the same place come back at exactly the same place.
  claim if succeeds {
    every a, here in original.positions {
      every b, there in original.positions {
        if here == there {
          identical(result.decoded.positions[a], result.decoded.positions[b])
        }
      }
    }
  }

  // These are checked too. The file has just the offsets and anchors that were chosen, and each
  // anchored vertex decodes to within a ten-thousandth of the tolerance.
  claim if succeeds {
    (saved, own_grid) = (read_contents(result.bytes), Grid(tolerance))
    saved.coded == geometry.encode(
      saved.all_pieces,
      snap_all(own_grid, original.positions),
      own_grid.radius(),
    )
  }

  claim if succeeds {
    every vertex in read_contents(result.bytes).anchored_vertices() {
      (result.decoded.positions[vertex] - original.positions[vertex]).length()
        <= tolerance / 10_000.0
    }
  }

  grid = Grid(tolerance)
  points = snap_all(grid, original.positions)
  all_pieces = pieces.split(points.size, original.triangles, original.creases)
  coded = geometry.encode(all_pieces, points, grid.radius()) catch _ { fail :unstable }

  var body = Encoder(), counts = NumberModel()
  for count in [points.size, original.triangles.size, original.creases.size] {
    body.put_number(edit counts, count)
  }

  triangle_stream.write(edit body, original.triangles, points.size)
  write_creases(edit body, original.creases)
  piece_stream.write(edit body, all_pieces, coded)
  bytes = wrap_body(tolerance, body.finish())

  saved = read_contents(bytes) catch _ { panic("the encoder's own output can't be read") }
  if saved.coded != coded { panic("the file doesn't have the code that was chosen") }

  decoded = saved.to_mesh() catch _ { panic("the encoder's own output doesn't decode") }
  if not is_faithful(original, decoded, tolerance) { panic("the decoded mesh isn't faithful") }

  // The file was cut into the pieces that were coded.
  prove saved.vertex_count == points.size and saved.all_pieces == all_pieces

  anchored = saved.anchored_vertices()
  for vertex in anchored {
    error = (decoded.positions[vertex] - original.positions[vertex]).length()
    if not error <= tolerance / 10_000.0 { panic("an anchor doesn't hold its vertex") }
  }

  Encoded { bytes, decoded, anchor_count: anchored.size }
}

pub fn is_faithful(original: Mesh, decoded: Mesh, tolerance: Tolerance) -> Bool {
  claim result
    == (decoded.triangles == original.triangles
      and decoded.creases == original.creases
      and decoded.positions.size == original.positions.size
      and every at, position in original.positions {
        (decoded.positions[at] - position).length() <= tolerance
      })

  if decoded.triangles != original.triangles or decoded.creases != original.creases { return false }
  if decoded.positions.size != original.positions.size { return false }
  original.positions.size.all_below(at => {
    (decoded.positions[at] - original.positions[at]).length() <= tolerance
  })
}

fn snap_all(grid: Grid, positions: [Position]) -> List<Point> fails EncodeError {
  var points = List<Point>()
  for at, position in positions { points.push(grid.snap(position) else fail :out_of_reach(at)) }
  points
}

fn wrap_body(tolerance: F64, body: [u8]) -> List<u8> {
  var bytes = copy signature.bytes
  bytes.put_le64(tolerance.bits())
  bytes.extend(body)
  bytes.put_le32(crc.crc32(0, bytes))
  bytes
}

pub fn decode(bytes: [u8]) -> Mesh fails DecodeError {
  // Only a file that ends with the checksum of all its other bytes is decoded.
  claim if succeeds {
    bytes.size >= 4 and bytes.le32(bytes.size - 4) == crc.crc32(0, bytes[..bytes.size - 4])
  }

  read_contents(bytes).to_mesh()
}

fn read_contents(bytes: [u8]) -> Contents fails DecodeError {
  if not bytes.starts_with(signature) { fail :not_a_panel }
  end = bytes.size - checksum_size
  if end < header_size or crc.crc32(0, bytes[..end]) != bytes.load_le32(end) { fail :damaged }

  tolerance = Tolerance.of(F64.from_bits(bytes.load_le64(signature.size))) else fail :damaged
  read_body(bytes[header_size..end], Grid(tolerance)) catch _ { fail :damaged }
}

fn read_body(bytes: [u8], grid: Grid) -> Contents {
  var body = Decoder(bytes), counts = NumberModel()

  // Everything that's counted takes at least a bit, so a false count is caught before it's used.
  count_limit = min(bytes.size * max_bits_per_byte, 1 << 32)
  vertex_count = body.number_below(edit counts, count_limit)
  triangle_count = body.number_below(edit counts, count_limit)
  crease_count = body.number_below(edit counts, count_limit)

  triangles = triangle_stream.read(edit body, triangle_count, vertex_count)
  creases = read_creases(edit body, crease_count, vertex_count)
  all_pieces = pieces.split(vertex_count, triangles, creases)
  coded = piece_stream.read(edit body, all_pieces)
  if not body.is_at_end() { fail Damaged {} }

  Contents { grid, vertex_count, triangles, creases, all_pieces, coded }
}

fn Contents.to_mesh(self) -> Mesh fails DecodeError {
  // Nothing moves a point after it's decoded, so what's proved of points is true of positions.
  claim if succeeds {
    every vertex, point in geometry.decode(@all_pieces, @coded, @vertex_count) {
      identical(result.positions[vertex], @grid.position(point))
    }
  }

  claim if succeeds {
    result.positions.size == @vertex_count
      and result.triangles == @triangles
      and result.creases == @creases
  }

  // The encoder never writes a piece that's unstable, so one of those is damage too.
  points = geometry.decode(@all_pieces, @coded, @vertex_count) catch _ { fail :damaged }
  Mesh {
    positions: points.map(point => @grid.position(point)),
    triangles: @triangles,
    creases: @creases,
  }
}

fn Contents.anchored_vertices(self) -> List<Vertex> {
  // The check on precision goes by this list, so it has to leave out no anchor.
  claim every at, piece in @all_pieces {
    every member, vertex in piece.vertices {
      if is_anchored(member, piece, @coded[at]) { result.has(vertex) }
    }
  }

  var anchored = List<Vertex>()
  for at, piece in @all_pieces {
    if piece.is_loose() { anchored.push(piece.vertices[0]) }
    for anchor in @coded[at].anchors { anchored.push(piece.vertices[anchor.member]) }
  }

  anchored
}

// Creases mostly come in chains, so each end is stored as a jump from the end before it.
fn write_creases(edit body: Encoder, creases: [Edge]) {
  var starts = NumberModel(), lengths = NumberModel(), last = 0
  for crease in creases {
    body.put_number(edit starts, crease.low - last)
    body.put_number(edit lengths, crease.high - crease.low)
    last = crease.high
  }
}

fn read_creases(edit body: Decoder, count: Size, vertex_count: Size) -> List<Edge> {
  var starts = NumberModel(), lengths = NumberModel(), last = 0, creases = List<Edge>()
  for _ in 0..count {
    low = last + body.number(edit starts)
    if not 0 <= low < vertex_count { fail Damaged {} }
    last = low + body.number_below(edit lengths, vertex_count - low)
    creases.push(Edge(Vertex(low), Vertex(last)))
  }

  creases
}
