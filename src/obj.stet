// Reads and writes Wavefront OBJ text. A `v` line is a vertex, an `f` line is a triangle, and an
// `l` line is a chain of crease edges. Other lines, such as normals and materials, are passed over.
part obj_meaning

import vectors { vec3 }
import ./mesh { Edge, Mesh, Position, Triangle, Vertex, find_stray_crease }
import ./shading { Shading }

pub table Problem | message: Str {
  bad_position    | "a vertex needs three finite numbers"
  bad_index       | "an index doesn't name a vertex above this line"
  not_a_triangle  | "a face needs exactly three corners, so triangulate the mesh first"
  short_crease    | "a crease needs at least two vertices"
  stray_crease    | "a crease has to follow the edges of triangles"
  joined_lines    | "two lines seem to have run together"
  garbled_keyword | "a vertex, a face or a crease has to begin with just v, f or l, and a space"
  wrapped_line    | "a vertex, a face or a crease has to be on one line"
  no_keyword      | "a line has to begin with a keyword"
  zero_byte       | "there's a zero byte, so the file is damaged or isn't plain text"
  other_geometry  | "free-form surfaces and called files aren't read, so export one triangle mesh"
}

pub data BadLine { number: Int, problem: Problem }

pub BadLine is Shown {
  fn text(self) -> Text { "line {@number}: {@problem.message}" }
}

const byte_order_mark: [u8; 3] = [0xef, 0xbb, 0xbf]

pub fn parse(text: [u8]) -> Mesh {
  // The mesh has a vertex for each `v` line, a triangle for each `f` line and a crease for each
  // step of an `l` line, in order and just as they're written.
  claim if succeeds { is_stated_by(without_mark(text).parts('\n'), result) }

  spec lines = without_mark(text).parts('\n')
  var parsed = Mesh { positions: [], triangles: [] }
  var number = 0, crease_lines = List<Int>(), is_continuation = false
  var spare_words: Size? = none
  for line in without_mark(text).split('\n') {
    invariant 0 <= number <= lines.size and _rest.remaining() == lines[number..]
    invariant is_stated_by(lines[..number], parsed)

    number += 1
    check_line(line, is_continuation) catch problem { fail BadLine { number, problem } }
    spare_words = count_words(line, spare_words) catch problem { fail BadLine { number, problem } }
    add_line(edit parsed, line) catch problem { fail BadLine { number, problem } }
    is_continuation = runs_on(line)
    if not is_continuation { spare_words = none }
    crease_lines.grow_to(parsed.creases.size, number)
  }

  if find_stray_crease(parsed.triangles, parsed.creases) is some(stray) {
    fail BadLine { number: crease_lines[stray], problem: :stray_crease }
  }

  parsed
}

fn without_mark(text: [u8]) -> [u8] { text.strip_prefix(byte_order_mark) else text }

// A line that may hide a vertex, a face or a crease is refused, since passing over it would change
// the mesh without a word. Only a statement that's passed over anyway may run on to more lines.
fn check_line(line: [u8], is_continuation: Bool) {
  if line.has(0) { fail Problem.zero_byte }
  if line.trim().has('\r') { fail Problem.joined_lines }

  keyword = line.cut('#').0.words().first() else return
  if keyword == "v" or keyword == "f" or keyword == "l" {
    if runs_on(line) { fail Problem.wrapped_line }
  } else if is_garbled(keyword) {
    fail Problem.garbled_keyword
  } else if keyword == "surf" or keyword == "call" {
    fail Problem.other_geometry
  } else if not is_continuation and not is_keyword(keyword) {
    fail Problem.no_keyword
  }
}

// A normal, a texture coordinate or a smoothing group with too many words has had another line run
// onto it. The words themselves aren't judged, since exporters write normals such as "nan".
//
// Returns how many more words the statement may have, or none if it has no limit. `carried` is that
// answer for the line which this one continues.
fn count_words(line: [u8], carried: Size?) -> Size? {
  statement = line.cut('#').0.trim_end()
  words = (statement.strip_suffix("\\") else statement).words()
  keyword = words.first() else return carried

  // These limits include the keyword.
  limit = match keyword {
    "vn" | "vt" => 4
    "s" => 2
    "v" | "f" | "l" => return none
    else => try carried
  }

  Size.of(limit - words.count()) else fail Problem.joined_lines
}

fn runs_on(line: [u8]) -> Bool { line.cut('#').0.trim_end().ends_with("\\") }

// Programs add keywords of their own, so any word will do.
fn is_keyword(word: [u8]) -> Bool {
  word[0].is_letter() and word.all(byte => byte.is_letter() or byte.is_digit() or byte == '_')
}

// Spots "F", "f1", "v1e5", the obsolete "fo", or an "f" with something invisible beside it.
fn is_garbled(keyword: [u8]) -> Bool {
  if keyword.strip_prefix("v") is some(rest) and is_number(rest) { return true }

  letters = keyword.filter(byte => byte.is_letter()).lower_ascii()
  letters == "v" or letters == "f" or letters == "fo" or letters == "l"
}

fn add_line(edit parsed: Mesh, line: [u8]) {
  claim if succeeds {
    identical(
      parsed.positions.map(p => some(p)),
      (old parsed).positions.map(p => some(p)) + positions_on(line),
    )
  }

  claim if succeeds {
    parsed.triangles.map(corners)
      == (old parsed).triangles.map(corners)
        + triangles_on(words_on(line), old parsed.positions.size)
  }

  claim if succeeds {
    parsed.creases.map(ends)
      == (old parsed).creases.map(ends) + creases_on(words_on(line), old parsed.positions.size)
  }

  words = line.cut('#').0.words().list()
  keyword = words.first() else return
  vertex_count = parsed.positions.size
  if keyword == "v" {
    whole_words = if is_cut_at_point(line) { words[..words.size - 1] } else { words[..] }
    parsed.positions.push(parse_position(whole_words) else fail Problem.bad_position)

    // A weight or a color may follow the coordinates.
    if not words[4..].all(is_number) { fail Problem.joined_lines }
  } else if keyword == "f" {
    [a, b, c] = parse_vertices(words[1..], vertex_count) else fail Problem.not_a_triangle
    parsed.triangles.push([a, b, c])
  } else if keyword == "l" {
    chain = parse_vertices(words[1..], vertex_count)
    if chain.size < 2 { fail Problem.short_crease }
    for i in 1..chain.size { parsed.creases.push(Edge(chain[i - 1], chain[i])) }
  }
}

fn is_number(word: [u8]) -> Bool {
  word.to_float() is not none or word.to_inf_or_nan() is not none
}

// Windows prints a NaN or an infinity as 1.#QNAN0 or 1.#INF00, which isn't a 1 and a comment.
fn is_cut_at_point(line: [u8]) -> Bool {
  (statement, comment) = line.cut('#')
  comment is not none and statement.last() == '.'
}

fn parse_position(words: [[u8]]) -> Position? {
  [_, x, y, z, ..] = words else return none
  vec3(try parse_coordinate(x), try parse_coordinate(y), try parse_coordinate(z))
}

fn parse_coordinate(word: [u8]) -> F64? {
  number = try word.to_float()
  if number.is_finite() { number } else { none }
}

fn parse_vertices(words: [[u8]], vertex_count: Size) -> List<Vertex> {
  claim if succeeds {
    result.size == words.size
      and every at, word in words { result[at] == vertex_named(word, vertex_count) }
  }

  words.map(word => parse_vertex(word, vertex_count) else fail Problem.bad_index)
}

// Reads the 7 of "7/2/5". Indexes count from 1, and negative ones count back from the last vertex.
fn parse_vertex(word: [u8], vertex_count: Size) -> Vertex? {
  claim if result is some(vertex) { vertex < vertex_count }
  claim if result is some(vertex) { vertex == vertex_named(word, vertex_count) }

  if not word.all(byte => byte is '0'..='9' | '/' | '-' | '+') { return none }
  index = try word.cut('/').0.to_int()
  if index > vertex_count { return none }
  Vertex.of(if index < 0 { vertex_count + index } else { index - 1 })
}

pub data Unwritable {}

pub Unwritable is Shown {
  fn text(self) -> Text { "the mesh doesn't read back from its OBJ text" }
}

// This fails for a mesh that `parse` couldn't have returned, as a forged panel file's may be.
pub fn write(written: Mesh, shading: Shading? = none) -> Text fails Unwritable {
  // This holds because the text is read back before it's returned.
  claim if succeeds { parse(result) == written }

  text = to_text(written, shading)
  read_back = parse(text) catch _ { fail Unwritable {} }
  if read_back != written { fail Unwritable {} }
  text
}

// Each coordinate gets as many digits as it takes to read back the same.
fn to_text(written: Mesh, shading: Shading?) -> Text {
  var text = ""
  for position in written.positions { text.add("v {position.x} {position.y} {position.z}\n") }
  if shading is some(shaded) {
    add_shaded_faces(edit text, written.triangles, shaded)
  } else {
    for [a, b, c] in written.triangles { text.add("f {Int(a) + 1} {Int(b) + 1} {Int(c) + 1}\n") }
  }

  for crease in written.creases { text.add("l {Int(crease.low) + 1} {Int(crease.high) + 1}\n") }
  text
}

fn add_shaded_faces(edit text: Text, triangles: [Triangle], shading: Shading) {
  require shading.of_corners.size == 3 * triangles.size

  for normal in shading.normals { text.add("vn {normal}\n") }
  for at, triangle in triangles {
    text.add("f")
    for k, vertex in triangle {
      text.add(" {Int(vertex) + 1}//{shading.of_corners[3 * at + k] + 1}")
    }

    text.add("\n")
  }
}
