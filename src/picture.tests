test "a PNG has the picture's size and rows" {
  var small = Picture(3, 2, 9)
  small.paste(Picture(2, 1, 200), 1, 1)
  png = small.to_png()
  expect png[12..16] == "IHDR" and png.be32(16) == 3 and png.be32(20) == 2
  expect gzip.decompress(png[41..png.size - 16], format: :zlib) == [0, 9, 9, 9, 0, 9, 200, 200]
  expect png.be32(png.size - 4) == 0xae42_6082  // Every PNG ends with this checksum.
}

test "a letter is the right way up, and the right way around" {
  var page = Picture(letter_width, letter_height, 255)
  page.write("L", 0, 0)
  (right, bottom) = (5 * dot_size - 1, (letter_height - 1) * letter_width)
  expect [0, right, bottom, bottom + right].map(at => page.pixels[at]) == [0, 255, 0, 0]
}
