// A grayscale picture, which can be lettered and saved as a PNG.
import crc
import gzip

// Its pixels run row by row from the top left, and 0 is black.
pub data Picture { width: Size, height: Size, pixels: List<u8> }

pub fn Picture.new(width: Size, height: Size, shade: u8) -> Picture {
  Picture { width, height, pixels: List.filled(width * height, shade) }
}

pub fn Picture.paste(edit self, other: Picture, left: Size, top: Size) {
  require left + other.width <= @width, top + other.height <= @height

  for row in 0..other.height {
    (from, to) = (row * other.width, (top + row) * @width + left)
    @pixels[to..to + other.width].copy_from(other.pixels[from..from + other.width])
  }
}

const dot_size = 3
pub const letter_width = 6 * dot_size
pub const letter_height = 7 * dot_size

pub fn Picture.write(edit self, label: Str, left: Size, top: Size) {
  dot = Picture(dot_size, dot_size, 0)
  for at, letter in label.bytes {
    for row, dots in glyph(letter) {
      for column in 0..5 {
        if (dots >> (4 - column)) & 1 == 0 { continue }
        @paste(dot, left + at * letter_width + column * dot_size, top + row * dot_size)
      }
    }
  }
}

// Returns seven rows of five dots. There are only the letters that the labels use.
fn glyph(letter: u8) -> [u8; 7] {
  match letter {
    ' ' => [0x00, 0x00, 0x00, 0x00, 0x00, 0x00, 0x00]
    'A' => [0x0e, 0x11, 0x11, 0x1f, 0x11, 0x11, 0x11]
    'C' => [0x0e, 0x11, 0x10, 0x10, 0x10, 0x11, 0x0e]
    'D' => [0x1e, 0x11, 0x11, 0x11, 0x11, 0x11, 0x1e]
    'E' => [0x1f, 0x10, 0x10, 0x1e, 0x10, 0x10, 0x1f]
    'G' => [0x0e, 0x11, 0x10, 0x17, 0x11, 0x11, 0x0f]
    'H' => [0x11, 0x11, 0x11, 0x1f, 0x11, 0x11, 0x11]
    'I' => [0x0e, 0x04, 0x04, 0x04, 0x04, 0x04, 0x0e]
    'L' => [0x10, 0x10, 0x10, 0x10, 0x10, 0x10, 0x1f]
    'M' => [0x11, 0x1b, 0x15, 0x15, 0x11, 0x11, 0x11]
    'N' => [0x11, 0x11, 0x19, 0x15, 0x13, 0x11, 0x11]
    'O' => [0x0e, 0x11, 0x11, 0x11, 0x11, 0x11, 0x0e]
    'P' => [0x1e, 0x11, 0x11, 0x1e, 0x10, 0x10, 0x10]
    'R' => [0x1e, 0x11, 0x11, 0x1e, 0x14, 0x12, 0x11]
    'S' => [0x0f, 0x10, 0x10, 0x0e, 0x01, 0x01, 0x1e]
    'T' => [0x1f, 0x04, 0x04, 0x04, 0x04, 0x04, 0x04]
    'U' => [0x11, 0x11, 0x11, 0x11, 0x11, 0x11, 0x0e]
    else => panic("a label has a letter with no glyph")
  }
}

pub fn Picture.to_png(self) -> List<u8> {
  var header = List<u8>()
  header.put_be32(u32(@width))
  header.put_be32(u32(@height))
  header.extend([8, 0, 0, 0, 0])  // This means eight bits of gray, not interlaced.

  var rows = List<u8>()
  for row in @pixels.chunks(@width) {
    rows.push(0)  // This means that the row isn't filtered.
    rows.extend(row)
  }

  var png: List<u8> = [0x89, 'P', 'N', 'G', '\r', '\n', 0x1a, '\n']
  add_chunk(edit png, "IHDR", header)
  add_chunk(edit png, "IDAT", gzip.compress(rows, :zlib))
  add_chunk(edit png, "IEND", [])
  png
}

fn add_chunk(edit png: List<u8>, name: Str, contents: [u8]) {
  png.put_be32(u32(contents.size))
  png.extend(name)
  png.extend(contents)
  png.put_be32(crc.crc32(crc.crc32(0, name), contents))
}
