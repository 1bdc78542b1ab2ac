// What `encode` tells its user.
import ./codec { Encoded }
import ./mesh { Mesh }

pub fn describe(original: Mesh, input_size: Size, encoded: Encoded) -> Text {
  vertices = original.positions.size.with_noun("vertex", "vertices")
  triangles = original.triangles.size.with_noun("triangle")
  creases = original.creases.size.with_noun("crease edge")
  anchors = encoded.anchor_count.with_noun("anchor")
  bits = 8.0 * F64(encoded.bytes.size) / F64(original.positions.size)

  """
    {vertices}, {triangles}, {creases}
    {input_size} bytes in, {encoded.bytes.size} out ({bits.to_fixed(2)} bits per vertex), {anchors}

    """
}
