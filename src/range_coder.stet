// An adaptive binary arithmetic coder, and a code for whole numbers on top of it. The encoder and
// the decoder keep the same models and update them alike, so no tables are stored.

// However well a bit is predicted, no more than this many fit in a byte.
pub const max_bits_per_byte = 12_000

// The bytes aren't something that the encoder wrote.
pub data Damaged {}

// Learns how likely a bit is to be 1, in 65,536ths. It learns quickly at first.
pub type Chance { of_one: u16 = 1 << 15, inertia: Inertia = 1 }
type Inertia = u8 where 1 <= it <= 5

pub fn Chance.new() -> Chance { Chance {} }

fn Chance.learn(edit self, bit: Bool) {
  if bit { @of_one += (0xffff - @of_one) >> @inertia } else { @of_one -= @of_one >> @inertia }
  if @inertia < 5 { @inertia += 1 }
}

// A number is coded as the width of its magnitude in unary, the bits below the leading one, and
// its sign. Only the first of those bits is worth predicting.
const max_width = 62
pub type Number = Int where -(1 << max_width) < it < 1 << max_width

pub type NumberModel {
  is_wider: [Chance; max_width] = [Chance {}; max_width],
  second_bit: [Chance; max_width] = [Chance {}; max_width],
  is_negative: Chance = Chance {},
}

pub fn NumberModel.new() -> NumberModel { NumberModel {} }

// The values that the next four bytes can still have.
type Interval { low: u32 = 0, high: u32 = 0xffff_ffff }

// A 1 takes the values up to and including this one.
fn Interval.split(self, chance: Chance) -> u32 {
  @low + u32((u64(@high - @low) * chance.of_one) >> 16)
}

fn Interval.narrow(edit self, split: u32, bit: Bool) {
  if bit { @high = split } else { @low = split + 1 }
}

// Removes and returns the first byte, if it's settled.
fn Interval.shift(edit self) -> u8? {
  byte = u8(@low >> 24)
  if byte != @high >> 24 { return none }
  @low = @low <<% 8
  @high = (@high <<% 8) | 0xff
  byte
}

pub type Encoder { bytes: List<u8> = [], interval: Interval = Interval {} }

pub fn Encoder.new() -> Encoder { Encoder {} }

pub fn Encoder.put_bit(edit self, edit chance: Chance, bit: Bool) {
  @interval.narrow(@interval.split(chance), bit)
  chance.learn(bit)
  while @interval.shift() is some(byte) { @bytes.push(byte) }
}

pub fn Encoder.put_number(edit self, edit model: NumberModel, number: Number) {
  magnitude = number.abs()
  width = magnitude.bit_width()
  for tried in 0..min(width + 1, max_width) { @put_bit(edit model.is_wider[tried], width > tried) }
  if width == 0 { return }

  for place in reverse 0..width - 1 {
    var even = Chance {}
    edit chance = if place == width - 2 { model.second_bit[place] } else { even }
    @put_bit(edit chance, (magnitude >> place) & 1 == 1)
  }

  @put_bit(edit model.is_negative, number < 0)
}

pub fn Encoder.finish(take self) -> List<u8> {
  @bytes.put_be32(@interval.low)
  @bytes
}

pub type Decoder { rest: [u8], window: u32, interval: Interval = Interval {} }

pub fn Decoder.new(bytes: [u8]) -> Decoder {
  window = bytes.be32(0) else fail Damaged {}
  Decoder { rest: bytes[4..], window }
}

pub fn Decoder.bit(edit self, edit chance: Chance) -> Bool {
  split = @interval.split(chance)
  bit = @window <= split
  @interval.narrow(split, bit)
  chance.learn(bit)
  while @interval.shift() is not none {
    byte = @rest.first() else fail Damaged {}
    @window = (@window <<% 8) | byte
    @rest = @rest[1..]
  }

  bit
}

pub fn Decoder.number(edit self, edit model: NumberModel) -> Number {
  var width = 0
  while width < max_width and @bit(edit model.is_wider[width]) { width += 1 }
  if width == 0 { return 0 }

  var magnitude = 1
  for place in reverse 0..width - 1 {
    var even = Chance {}
    edit chance = if place == width - 2 { model.second_bit[place] } else { even }
    magnitude = 2 * magnitude + Int(@bit(edit chance))
  }

  if @bit(edit model.is_negative) { -magnitude } else { magnitude }
}

// Reads a number, which has to be from 0 up to but not including `limit`.
pub fn Decoder.number_below(edit self, edit model: NumberModel, limit: Size) -> Size {
  number = @number(edit model)
  if not 0 <= number < limit { fail Damaged {} }
  number
}

pub fn Decoder.is_at_end(self) -> Bool { @rest.is_empty() }
