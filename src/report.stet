// What `encode` tells its user.
import ./codec { Encoded }
import ./mesh { Mesh }
import ./tilt { Worst }
import ./viewpoint { Viewpoint }

// `input` is the text that `original` was read from. A triangle is too thin if its least height is
// under `thin_below`. `seen_from` is none if no picture was drawn.
pub fn describe(
  original: Mesh,
  input: [u8],
  encoded: Encoded,
  rounded: Mesh,
  thin_below: F64,
  seen_from: Viewpoint?,
) -> Text {
  vertices = original.positions.size.with_noun("vertex", "vertices")
  triangles = original.triangles.size.with_noun("triangle")
  creases = original.creases.size.with_noun("crease edge")
  sizes = "{input.size.with_commas()} bytes in, {encoded.bytes.size.with_commas()} out"
  bits = 8.0 * F64(encoded.bytes.size) / F64(original.positions.size)

  "{vertices}, {triangles}, {creases}\n"
    + "{sizes} ({bits.to_fixed(2)} bits per vertex), {encoded.anchor_count.with_noun("anchor")}\n"
    + "plain rounding: {describe_change(original, rounded)}\n"
    + "smooth coder:   {describe_change(original, encoded.decoded)}"
    + worst_tilt_line(original, rounded, encoded.decoded, thin_below)
    + too_thin_line(original, thin_below)
    + picture_line(seen_from)
    + cut_short_line(input)
}

fn worst_tilt_line(original: Mesh, rounded: Mesh, decoded: Mesh, thin_below: F64) -> Text {
  plain = tilt.find_worst(original, rounded, thin_below) else return ""
  smooth = tilt.find_worst(original, decoded, thin_below) else return ""
  "\nworst tilt: plain rounding {describe_worst(plain)}, smooth coder {describe_worst(smooth)}"
}

fn describe_worst(worst: Worst) -> Text {
  "{four_figures(worst.degrees)} degrees at triangle {worst.at + 1}"
}

fn too_thin_line(original: Mesh, thin_below: F64) -> Text {
  are_thin = original.triangles.map(triangle => tilt.is_too_thin(original, triangle, thin_below))
  first = are_thin.find(true) else return ""
  count = are_thin.count(is_thin => is_thin)
  "\ntoo thin: {count.with_noun("triangle")}, starting at triangle {first + 1}"
}

fn picture_line(seen_from: Viewpoint?) -> Text {
  some(:both_ends(axis)) = seen_from else return ""
  "\npicture: from +{axis.name}, then from -{axis.name}"
}

// What's left of a line that was cut may still be valid, and some whole files end this way too.
fn cut_short_line(input: [u8]) -> Str {
  if input.ends_with("\n") { return "" }
  "\nwarning: no final line break, so the input may be cut short"
}

fn describe_change(original: Mesh, changed: Mesh) -> Text {
  var text = "greatest error {four_figures(greatest_error(original, changed))}"
  if tilt.mean(original, changed) is some(mean) {
    text += ", mean tilt {four_figures(mean)} degrees"
  }

  text
}

fn greatest_error(original: Mesh, changed: Mesh) -> F64 {
  var greatest = 0.0
  for at, position in original.positions {
    greatest = max(greatest, (changed.positions[at] - position).length())
  }

  greatest
}

// This rounds down, so an error that's within the tolerance never prints as more.
fn four_figures(number: F64) -> F64 {
  (digits, exponent) = number.decimal_digits() else return number
  if digits < 10_000 { return number }
  dropped = digits.ilog10() - 3
  F64.from_decimal(digits / Int(10).pow(dropped), exponent + dropped)
}
