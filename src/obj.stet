// Reads and writes Wavefront OBJ text. A `v` line is a vertex, an `f` line is a triangle, and an
// `l` line is a chain of crease edges. Other lines, such as normals and materials, are passed over.
part obj_meaning

import vectors { vec3 }
import ./mesh { Edge, Mesh, Position, Triangle, Vertex, find_stray_crease }
import ./shading { Shading }

pub table Problem | message: Str {
  bad_position    | "a vertex needs three finite numbers"
  bad_index       | "an index doesn't name a vertex above this line"
  not_a_triangle  | "a face needs exactly three corners, so triangulate the mesh first"
  short_crease    | "a crease needs at least two vertices"
  stray_crease    | "a crease has to follow the edges of triangles"
  joined_lines    | "two lines seem to have run together"
  garbled_keyword | "a vertex, a face or a crease has to begin with just v, f or l, and a space"
  wrapped_line    | "a vertex, a face or a crease has to be on one line"
  no_keyword      | "a line has to begin with a keyword"
  zero_byte       | "there's a zero byte, so the file is damaged or isn't plain text"
  other_geometry  | "free-form surfaces and called files aren't read, so export one triangle mesh"
}

pub data BadLine { number: Int, problem: Problem }

pub BadLine is Shown {
  fn text(self) -> Text { "line {@number}: {@problem.message}" }
}

const byte_order_mark: [u8; 3] = [0xef, 0xbb, 0xbf]

pub fn parse(text: [u8]) -> Mesh {
  // The mesh has a vertex for each `v` line, a triangle for each `f` line and a crease for each
  // step of an `l` line, in order and just as they're written.
  claim if succeeds { is_stated_by(without_mark(text).parts('\n'), result) }

  spec lines = without_mark(text).parts('\n')
  var parsed = Mesh { positions: [], triangles: [] }
  var number = 0, crease_lines = List<Int>(), continued: WordLimit? = none
  for line in without_mark(text).split('\n') {
    invariant 0 <= number <= lines.size and _rest.remaining() == lines[number..]
    invariant is_stated_by(lines[..number], parsed)

    number += 1
    continued = read_line(edit parsed, line, continued) catch problem {
      fail BadLine { number, problem }
    }

    crease_lines.grow_to(parsed.creases.size, number)
  }

  if find_stray_crease(parsed.triangles, parsed.creases) is some(stray) {
    fail BadLine { number: crease_lines[stray], problem: :stray_crease }
  }

  parsed
}

fn without_mark(text: [u8]) -> [u8] { text.strip_prefix(byte_order_mark) else text }

// What a line says before any comment.
type Line {
  keyword: [u8],
  arguments: List<[u8]>,
  runs_on: Bool,          // The last word is a backslash, or ends in one.
  is_cut_at_point: Bool,  // The last word ends in a point, and a `#` comes straight after it.
}

// Returns none if the line is blank, or is only a comment.
fn split_line(text: [u8]) -> Line? {
  (statement, comment) = text.cut('#')
  var words = statement.words()
  keyword = try words.next()
  Line {
    keyword,
    arguments: words.list(),
    runs_on: statement.trim_end().ends_with("\\"),
    is_cut_at_point: comment is not none and statement.last() == '.',
  }
}

// Adds what a line states to the mesh. A line that may hide a vertex, a face or a crease is
// refused, since passing over it would change the mesh without a word.
//
// `continued` is what's left of the statement that runs on to this line, if one does. The result is
// the same for the next line.
fn read_line(edit parsed: Mesh, text: [u8], continued: WordLimit?) -> WordLimit? {
  claim if succeeds {
    identical(
      parsed.positions.map(p => some(p)),
      (old parsed).positions.map(p => some(p)) + positions_on(text),
    )
  }

  claim if succeeds {
    parsed.triangles.map(corners)
      == (old parsed).triangles.map(corners)
        + triangles_on(words_on(text), old parsed.positions.size)
  }

  claim if succeeds {
    parsed.creases.map(ends)
      == (old parsed).creases.map(ends) + creases_on(words_on(text), old parsed.positions.size)
  }

  if text.has(0) { fail Problem.zero_byte }
  if text.trim().has('\r') { fail Problem.joined_lines }

  line = try split_line(text)
  match line.keyword {
    "v" | "f" | "l" if line.runs_on => fail Problem.wrapped_line
    "v" => parsed.positions.push(parse_position(line))
    "f" => parsed.triangles.push(parse_triangle(line, parsed.positions.size))
    "l" => parsed.creases.append(parse_creases(line, parsed.positions.size))
    else => return pass_over(line, continued)
  }

  none
}

// A weight or a color may follow the coordinates.
fn parse_position(line: Line) -> Position {
  [x, y, z, ..] = line.arguments else fail Problem.bad_position
  extras = line.arguments[3..]

  // Windows prints a NaN or an infinity as 1.#QNAN0 or 1.#INF00, which isn't a 1 and a comment.
  if line.is_cut_at_point and extras.is_empty() { fail Problem.bad_position }

  position = vec3(parse_coordinate(x), parse_coordinate(y), parse_coordinate(z))
  if not extras.all(is_number) { fail Problem.joined_lines }
  position
}

fn parse_coordinate(word: [u8]) -> F64 {
  number = word.to_float() else fail Problem.bad_position
  if not number.is_finite() { fail Problem.bad_position }
  number
}

fn is_number(word: [u8]) -> Bool {
  word.to_float() is not none or word.to_inf_or_nan() is not none
}

fn parse_triangle(line: Line, vertex_count: Size) -> Triangle {
  [a, b, c] = parse_vertices(line.arguments, vertex_count) else fail Problem.not_a_triangle
  [a, b, c]
}

fn parse_creases(line: Line, vertex_count: Size) -> List<Edge> {
  chain = parse_vertices(line.arguments, vertex_count)
  if chain.size < 2 { fail Problem.short_crease }
  List.filled_by(chain.size - 1, at => Edge(chain[at], chain[at + 1]))
}

fn parse_vertices(words: [[u8]], vertex_count: Size) -> List<Vertex> {
  claim if succeeds {
    result.size == words.size
      and every at, word in words { result[at] == vertex_named(word, vertex_count) }
  }

  words.map(word => parse_vertex(word, vertex_count) else fail Problem.bad_index)
}

// Reads the 7 of "7/2/5". Indexes count from 1, and negative ones count back from the last vertex.
fn parse_vertex(word: [u8], vertex_count: Size) -> Vertex? {
  claim if result is some(vertex) { vertex < vertex_count }
  claim if result is some(vertex) { vertex == vertex_named(word, vertex_count) }

  if not word.all(byte => byte is '0'..='9' | '/' | '-' | '+') { return none }
  index = try word.cut('/').0.to_int()
  if index > vertex_count { return none }
  Vertex.of(if index < 0 { vertex_count + index } else { index - 1 })
}

// How many more words a statement may have.
type WordLimit = unlimited | at_most(Size)

// Checks that a line which isn't read hides nothing. If its statement runs on to the next line,
// this returns what's left of it.
fn pass_over(line: Line, continued: WordLimit?) -> WordLimit? {
  if is_garbled(line.keyword) { fail Problem.garbled_keyword }
  if line.keyword is "surf" | "call" { fail Problem.other_geometry }
  if continued is none and not is_keyword(line.keyword) { fail Problem.no_keyword }

  left: WordLimit = match own_limit(line) else continued else :unlimited {
    :unlimited => :unlimited
    :at_most(count) => :at_most(Size.of(count - word_count(line)) else fail Problem.joined_lines)
  }

  if line.runs_on { left } else { none }
}

// A normal, a texture coordinate or a smoothing group with too many words has had another line run
// onto it. The words themselves aren't judged, since exporters write normals such as "nan". These
// limits include the keyword, which starts a new statement even if the line continues another.
fn own_limit(line: Line) -> WordLimit? {
  // If the keyword is the last word, the backslash that continues the line may be touching it.
  name = if line.arguments.is_empty() { line.keyword.strip_suffix("\\") } else { none }
  match name else line.keyword {
    "vn" | "vt" => :at_most(4)
    "s" => :at_most(2)
    else => none
  }
}

// A backslash that continues the line isn't a word.
fn word_count(line: Line) -> Int {
  last = line.arguments.last() else line.keyword
  if last == "\\" { line.arguments.size } else { line.arguments.size + 1 }
}

// Programs add keywords of their own, so any word will do.
fn is_keyword(word: [u8]) -> Bool {
  word[0].is_letter() and word.all(byte => byte.is_letter() or byte.is_digit() or byte == '_')
}

// Spots "F", "f1", "v1e5", the obsolete "fo", or an "f" with something invisible beside it.
fn is_garbled(keyword: [u8]) -> Bool {
  if keyword.strip_prefix("v") is some(rest) and is_number(rest) { return true }

  letters = keyword.filter(byte => byte.is_letter()).lower_ascii()
  letters == "v" or letters == "f" or letters == "fo" or letters == "l"
}

pub data Unwritable {}

pub Unwritable is Shown {
  fn text(self) -> Text { "the mesh doesn't read back from its OBJ text" }
}

// This fails for a mesh that `parse` couldn't have returned, as a forged panel file's may be.
pub fn write(written: Mesh, shading: Shading? = none) -> Text fails Unwritable {
  // This holds because the text is read back before it's returned.
  claim if succeeds { parse(result) == written }

  text = to_text(written, shading)
  read_back = parse(text) catch _ { fail Unwritable {} }
  if read_back != written { fail Unwritable {} }
  text
}

// Each coordinate gets as many digits as it takes to read back the same.
fn to_text(written: Mesh, shading: Shading?) -> Text {
  var text = ""
  for position in written.positions { text.add("v {position.x} {position.y} {position.z}\n") }
  if shading is some(shaded) {
    add_shaded_faces(edit text, written.triangles, shaded)
  } else {
    for [a, b, c] in written.triangles { text.add("f {Int(a) + 1} {Int(b) + 1} {Int(c) + 1}\n") }
  }

  for crease in written.creases { text.add("l {Int(crease.low) + 1} {Int(crease.high) + 1}\n") }
  text
}

fn add_shaded_faces(edit text: Text, triangles: [Triangle], shading: Shading) {
  require shading.of_corners.size == 3 * triangles.size

  for normal in shading.normals { text.add("vn {normal}\n") }
  for at, triangle in triangles {
    text.add("f")
    for k, vertex in triangle {
      text.add(" {Int(vertex) + 1}//{shading.of_corners[3 * at + k] + 1}")
    }

    text.add("\n")
  }
}
