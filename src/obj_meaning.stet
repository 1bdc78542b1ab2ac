// What OBJ text says, which the reader is proved against. None of this runs.
part of obj

// True if the mesh has just what the lines state: nothing is lost, added, changed or reordered.
spec fn is_stated_by(lines: [List<u8>], parsed: Mesh) -> Bool {
  identical(parsed.positions.map(p => some(p)), positions_in(lines))
    and parsed.triangles.map(corners) == triangles_in(lines)
    and parsed.creases.map(ends) == creases_in(lines)
}

spec fn corners(triangle: Triangle) -> (Int, Int, Int) { (triangle[0], triangle[1], triangle[2]) }

spec fn ends(crease: Edge) -> (Int, Int) { (crease.low, crease.high) }

spec fn positions_in(lines: [List<u8>]) -> [Position?] {
  line = lines.last() else return []
  positions_in(lines[..lines.size - 1]) + positions_on(line)
}

spec fn triangles_in(lines: [List<u8>]) -> [(Int, Int, Int)] {
  line = lines.last() else return []
  above = lines[..lines.size - 1]
  triangles_in(above) + triangles_on(words_on(line), positions_in(above).size)
}

spec fn creases_in(lines: [List<u8>]) -> [(Int, Int)] {
  line = lines.last() else return []
  above = lines[..lines.size - 1]
  creases_in(above) + creases_on(words_on(line), positions_in(above).size)
}

spec fn words_on(line: [u8]) -> [List<u8>] { line.cut('#').0.word_list() }

// A `#` straight after a point is inside a word, so the part before it isn't a word of its own.
spec fn whole_word_count(line: [u8]) -> Int {
  (before, after) = line.cut('#')
  words_on(line).size - if after is not none and before.last() == '.' { 1 } else { 0 }
}

// A vertex has no position unless its coordinates are three whole words that name finite numbers.
spec fn positions_on(line: [u8]) -> [Position?] {
  words = words_on(line)
  if words.size == 0 or words[0] != "v" { return [] }
  if whole_word_count(line) < 4 { return [none] }
  [position_named(words[1], words[2], words[3])]
}

fn position_named(x: [u8], y: [u8], z: [u8]) -> Position? {
  position = vec3(try x.to_float(), try y.to_float(), try z.to_float())
  if position.is_finite() { position } else { none }
}

// A face of any size is a fan of triangles, so a reader can't pass by dropping a fourth corner.
spec fn triangles_on(words: [List<u8>], above: Int) -> [(Int, Int, Int)] {
  if words.size == 0 or words[0] != "f" { return [] }
  range_list(3, words.size).map(
    last => (
      vertex_named(words[1], above),
      vertex_named(words[last - 1], above),
      vertex_named(words[last], above),
    )
  )
}

spec fn creases_on(words: [List<u8>], above: Int) -> [(Int, Int)] {
  if words.size == 0 or words[0] != "l" { return [] }
  range_list(2, words.size).map(last => {
    (a, b) = (vertex_named(words[last - 1], above), vertex_named(words[last], above))
    (min(a, b), max(a, b))
  })
}

// `above` is the number of vertices above the word's line. The result counts from 0.
spec fn vertex_named(word: [u8], above: Int) -> Int {
  index = parsed_int(word.cut('/').0) else return -1
  if index < 0 { above + index } else { index - 1 }
}
