fn encode_all(numbers: [Number]) -> List<u8> {
  var encoder = Encoder(), model = NumberModel()
  for number in numbers { encoder.put_number(edit model, number) }
  encoder.finish()
}

fn decode_all(bytes: [u8], count: Size) -> List<Number> {
  var decoder = Decoder(bytes), model = NumberModel(), numbers = List<Number>()
  for _ in 0..count { numbers.push(decoder.number(edit model)) }
  expect decoder.is_at_end()
  numbers
}

test "numbers read back, even when they follow long runs of others" (runs: List<(Number, u8)>) {
  var numbers = List<Number>()
  for (number, count) in runs { numbers.grow_by(count, number) }
  expect decode_all(encode_all(numbers), numbers.size) == numbers
}

test "bytes that are cut short are refused" {
  numbers: List<Number> = [0, (1 << 62) - 1, -5, 1 - (1 << 62)]
  bytes = encode_all(numbers)
  expect decode_all(bytes, 4) == numbers
  for size in 0..bytes.size { expect decode_all(bytes[..size], 4) fails Damaged {} }
}

test "predictable bits are very cheap, but not free" {
  bit = each(false, true)
  var encoder = Encoder(), chance = Chance()
  for _ in 0..100 * max_bits_per_byte { encoder.put_bit(edit chance, bit) }
  expect 104 <= encoder.finish().size <= 120
}
