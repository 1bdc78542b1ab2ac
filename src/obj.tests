import ./fixtures { Face, tangle_of }

const square = "v 0 0 0\nv 1 0 0\nv 1 1 0.25\nv 0 1 -3\nf 1 2 3\nf 3 4 1\nl 1 3\n"

test "a mesh is written as it was read" {
  parsed = parse(square)
  expect parsed.positions[2] == vec3(1.0, 1.0, 0.25)
  expect parsed.triangles == [[0, 1, 2], [2, 3, 0]]
  expect parsed.creases == [Edge(0, 2)]
  expect write(parsed) == square
}

test "normals go between the vertices and the faces, and each corner names one" {
  parsed = parse(square)
  shading = Shading([[0, 0, 0], [4, 0, 0], [4, 4, 0], [0, 4, 3]], parsed.triangles, parsed.creases)
  expect write(parsed, shading)
    == "v 0 0 0\nv 1 0 0\nv 1 1 0.25\nv 0 1 -3\n"
      + "vn 0 0 1\nvn 0.514496 -0.514496 0.685994\n"
      + "f 1//1 2//1 3//1\nf 3//2 4//2 1//2\nl 1 3\n"
}

test "what other programs write is understood" {
  text = concat([
    byte_order_mark[..],
    "v 0 0 0 1\r\n# a comment\r\n\r\no door\r\n v\t1e0 0 0\r\nv 0 +1 0 # top\r\nvn 0 0 1\r\n",
    "l 3 2 1\r\ns off\r\nf 1/1/1 2//1 -1",
  ])

  expect write(parse(text)) == "v 0 0 0\nv 1 0 0\nv 0 1 0\nf 1 2 3\nl 2 3\nl 1 2\n"
}

fn problem_with(line: Str) -> Problem? {
  _ = parse("{square}{line}\nv 5 5 5\n") catch bad {
    expect bad.number == 8
    return bad.problem
  }

  none
}

expect problem_with(each("v 1 2", "v 1 2 x", "v nan 0 0", "v 0 1e999 0")) == :bad_position
expect problem_with(each("f 0 1 2", "f 1 2 5", "f 1 2 -5", "f 1 2 x", "l 1 9")) == :bad_index
expect problem_with(each("f", "f 1 2", "f 1 2 3 4")) == :not_a_triangle
expect problem_with("l 1") == :short_crease
expect problem_with(each("l 2 4", "l 1 1", "l 1 2 4")) == :stray_crease

// Each of these once lost a triangle, a vertex or a crease, and the rest was encoded without it.
expect problem_with(each("# top\rf 1 2 4", "s off\rl 1 2", "v 2 2 2\rf 1 2 4")) == :joined_lines
expect problem_with(each("v 2 2 2 f 1 2 4", "v 2 2 2 1v 3 3 3")) == :joined_lines
expect problem_with(each("F 1 2 4", "f1 2 4", "fo 1 2 4", "V 2 2 2", "L 1 2")) == :garbled_keyword
expect problem_with(each("\u{feff}v 2 2 2", "f\u{a0}1 2 4", "\u{b}f 1 2 4")) == :garbled_keyword

// A wrapped line mustn't lose the rest of its crease, or its face's fourth corner.
expect problem_with(each("l 1/1 2/2\\\n3/3 4/4", "f 1/1 2/2 3/3\\\n4/4")) == :wrapped_line
expect problem_with(each("3 4", "v\u{a0}1e-3 0 0")) == :no_keyword
expect problem_with(each("v1e-3 0 0", "v1e5 0 0")) == :garbled_keyword
expect problem_with("f 1/1 2/2 3/3\u{a0}4/4") == :bad_index

// Nor may a block of zeros, a free-form surface or another file's triangles go unnoticed.
expect problem_with("vn 0 0\u{0}\u{0} 4") == :zero_byte
expect problem_with(each("surf 0 1 0 1 1 2 3 4", "call door.obj")) == :other_geometry

// Nor may a face or a crease that has run onto a normal, a texture coordinate or a smoothing group.
expect problem_with(each("vn 0 0 1f 1 3 4", "vt 0 1f 1 3 4", "s 1l 1 3")) == :joined_lines

// These hide nothing.
expect problem_with(each("v 2 2 2 0.5 nan 1", "v 2 2 2\r\r", "g f l v", "vt 0 1", "lod 1")) is none
expect problem_with(each("curv 0 1 1 \\\r\n2 3\\\n4", "curv2 1 2", "c_interp on", "vt2 1")) is none
expect problem_with(each("vn -nan(ind) 1.#QNAN 0", "f 1 2 4 # C:\\", "o door\\")) is none
expect problem_with(each("s off # flat part", "vt 0 0 0", "vn nan -nan(ind) nan", "s")) is none
expect problem_with(each("vn 0 0 1 # up", "vn 0 0 1 \\", "s 1 \\\r", "vn 0 \\\n\\\n0 1")) is none
expect problem_with(each("vn 0 0 1 \\\nvn 0 1 0", "s 1\ng a b c", "vt 0 1 \\\n\ng a b")) is none

// These may, but it can't be told.
expect problem_with(each("g doorf 1 2 4", "usemtl redl 1 3", "vn 0 0 1 # upf 1 2 4")) is none

// Windows prints these like numbers, and rounds their letters too if it has few decimals.
const windows_non_finite: List<Text> = [
  "1.#QNAN0", "1.#SNAN", "1.#IND00", "1.#INF00e+000", "1.#QO", "1.#J", "1.#R", "1.$", "1.#",
]

const other_non_finite: List<Text> = [
  "nan",
  "NaN",
  "nan(ind)",
  "NaNQ",
  "inf",
  "Infinity",
  "\u{221e}",
  "1.e999",
  "********",
]

test "however a coordinate that isn't finite is printed, and wherever it is, it's refused" {
  var coordinates: List<Text> = ["7", "8.", "9.5"]
  coordinates[each(0..3)] = each("", "-") + each(windows_non_finite + other_non_finite)
  rest = each("", "\r", " 1", " 0.5 0.5 0.5", " # missed", "#missed")
  expect problem_with("v {coordinates.join(each(" ", "\t"))}{rest}") == :bad_position
}

test "a comment, a weight or a color changes no coordinate" {
  (z, rest) = each(
    ("5", "#top"),
    ("5.0", "#top"),
    ("5.e0", "#top"),
    ("5", "#see 1.#QNAN0"),
    ("5.", ""),
    ("5.", "\r"),
    ("5.", " # whole"),
    ("5.", "\t#1.#QNAN0"),
    ("5.", " 1.#QNAN0"),
    ("5", " 0.5 0.5 1.#QNAN0"),
  )

  expect parse("v 7. 8. {z}{rest}\n").positions == [vec3(7.0, 8.0, 5.0)]
}

test "a wrapped statement is refused at the line that has a word too many" {
  expect parse(each("vn 0 \\\n0\\\n1 1", "s \\\n\\\n1 1")) fails BadLine {
    number: 3,
    problem: :joined_lines,
  }
}

test "a backslash that touches a keyword is part of it, except on a line that continues another" {
  expect problem_with(each("vn\\", "s\\", "g\\", "\\")) == :no_keyword
  expect problem_with(each("v\\", "f\\", "l\\")) == :garbled_keyword
  expect problem_with(each("g a \\\nvn\\\n0 0 1", "g a \\\ns\\ 1 2 3")) is none
  expect parse(each("g a \\\nvn\\\n0 0 1 1", "g a \\\ns\\\n1 1")) fails BadLine {
    number: 3,
    problem: :joined_lines,
  }
}

// Returns a file whose corners each end in `suffix`. Its last vertex is unused, so that losing one
// leaves every index in range.
fn exported(suffix: Str) -> List<u8> {
  [a, b, c, d] = ["1{suffix}", "2{suffix}", "3{suffix}", "4{suffix}"]
  concat([
    "# door\nv 1e-3 0 0\nv 1 0 0\nv 1 1 0\nv 0 1 0\nv 5 5 5\nvt 0 1\nvn 0 0 1\ng outer skin\n",
    "f {a} {b} {c}\ns off\nf {c} {d} {a}\nl {a} {b} {c} {d}\n",
  ])
}

fn expect_whole_or_refused(text: [u8], damaged: [u8]) {
  whole = parse(text)
  expect (whole.positions.size, whole.triangles.size, whole.creases.size) == (5, 2, 3)
  found = parse(damaged) catch _ { return }
  expect found == whole
}

test "however a line is wrapped or its words are parted, the mesh is read whole or refused" {
  text = exported(each("", "/1", "//1", "/1/1", "/-1/-1"))
  gap = each("\n", "\\\n", " \\\n", "\\\r\n", "\r", "\u{a0}", "\u{b}", ",")
  for at, byte in text {
    if byte == ' ' {
      expect_whole_or_refused(text, concat([text[..at], gap, text[at + 1..]]))
    }
  }
}

// After a name or a comment, a lost statement can't be told from text, so those aren't tried.
test "whatever statement runs onto a line of numbers, the mesh is read whole or refused" {
  first =
    each("v 1 1 1", "f 1 2 3", "l 1 2", "vn 0 0 1", "vn nan nan nan", "vt 0 1", "s 1", "s off")
  second = each("v 2 2 2", "f 1 2 4", "f 1/1 2/2 -1/3", "l 1 3", "l 1 2 3")
  joined = "{first}{each("", " ", "\t")}{second}"
  whole = parse("{square}{first}\n{second}\n")

  // The line may also have been wrapped, at any one of its gaps.
  var lines = [joined].list()
  for at, byte in joined.bytes {
    if byte == ' ' { lines.push("{joined[..at]} \\\n{joined[at..]}") }
  }

  for line in lines {
    found = parse("{square}{line}\n") catch _ { continue }
    expect found == whole
  }
}

test "wherever a block of the file turns to zeros, the mesh is read whole or refused" {
  (text, size) = (exported(each("", "/1/1")), each(1, 8, 30))
  for at in 0..text.size {
    var damaged = copy text
    damaged[at..min(at + size, text.size)].fill(0)
    expect_whole_or_refused(text, damaged)
  }
}

test "any mesh is written with all of its digits" (bits: List<(u64, u64, u64)>, faces: List<Face>) {
  drawn = bits.map(((x, y, z)) => vec3(F64.from_bits(x), F64.from_bits(y), F64.from_bits(z)))
  extreme = vec3(0.1 + 0.2, 5e-324, F64.max_value())
  var written = tangle_of([extreme] + drawn.filter(position => position.is_finite()), faces)

  // OBJ text can't have a crease from a vertex to itself.
  written.creases.retain(crease => crease.low != crease.high)
  expect parse(write(written)) == written
}

test "a mesh that wouldn't read back isn't written" {
  expect write(Mesh { ..parse(square), creases: [Edge(1, 3)] }) fails Unwritable {}
}
