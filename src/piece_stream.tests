import ./fixtures { creased_dome, pieces_of, uneven_dome }
import ./shape { Step }

test "any offsets and anchors read back" (
  is_creased: Bool,
  step: Step,
  usual: Offset,
  others: List<Offset>,
  points: [Point; 3],
) {
  all_pieces = pieces_of(if is_creased { creased_dome(4) } else { uneven_dome(4) })
  coded = all_pieces.map(piece => {
    size = piece.vertices.size
    rounded = List.filled_by(size, member => others.get(member) else usual)
    first_anchor = if piece.is_loose() { points[0] } else { none }
    anchors = [
      Anchor { member: Member(size - 1), point: points[1] },
      Anchor { member: 1, point: points[2] },
    ]
    CodedPiece { offsets: Offsets { step, rounded, first_anchor }, anchors: anchors[..size % 3] }
  })

  var encoder = Encoder()
  write(edit encoder, all_pieces, coded)
  bytes = encoder.finish()

  var decoder = Decoder(bytes)
  expect read(edit decoder, all_pieces) == coded
  expect decoder.is_at_end()
}
