// Codes the pieces' offsets and anchors without loss. Each piece has, in order:
//
//   its step, counted from the finest
//   its first anchor, if it's loose
//   a bit that says whether its offsets are predicted
//   for each member, its offset less the prediction
//   the number of its other anchors, and the member and point of each
//
// An anchor's point is stored as its difference from the last anchor's.
import ./fit { CodedPiece, max_anchors }
import ./grid { Coordinate, Point, per_axis }
import ./pieces { Member, Piece }
import ./range_coder { Chance, Damaged, Decoder, Encoder, NumberModel }
import ./shape { Anchor, Offset, Offsets, StepCount, coarsest_step, finest_step }

// How many levels of roughness have odds of their own.
const roughness_levels = 24

type Model {
  step: NumberModel = NumberModel(),
  is_predicted: Chance = Chance(),
  misses: [[NumberModel; roughness_levels]; 3] = [[NumberModel(); roughness_levels]; 3],
  anchor_count: NumberModel = NumberModel(),
  member: NumberModel = NumberModel(),
  coordinate: NumberModel = NumberModel(),
  last_point: Point = [0, 0, 0],
}

// An offset less its prediction.
type Miss = [Int; 3]

// Where a mesh is evenly spaced, offsets follow its curvature, and so change slowly. This averages
// those of a member's earlier neighbors. One with another number of links is left out, since it may
// be on the rim, where offsets are far larger.
fn predict(piece: Piece, offsets: [Offset], member: Int) -> Offset {
  var total = [i128(0); 3], count = 0
  for other in piece.links[member] {
    if other >= member or piece.links[other].size != piece.links[member].size { continue }
    for axis in 0..3 { total[axis] += offsets[other][axis] }
    count += 1
  }

  if count == 0 { return [0, 0, 0] }
  per_axis(axis => StepCount((2 * total[axis] + count).floor_div(2 * count)))
}

// Returns the mean width, in half bits, of the misses at a member's earlier neighbors.
fn roughness(piece: Piece, misses: [Miss], member: Int, axis: Int) -> Int {
  var half_bits = 0, count = 0
  for other in piece.links[member] {
    if other >= member { continue }
    half_bits += 2 * misses[other][axis].abs().bit_width()
    count += 1
  }

  if count == 0 {
    roughness_levels - 1
  } else {
    min(half_bits.ceil_div(count), roughness_levels - 1)
  }
}

fn find_misses(piece: Piece, offsets: [Offset], is_predicted: Bool) -> List<Miss> {
  List.filled_by(offsets.size, member => {
    guess: Offset = if is_predicted { predict(piece, offsets, member) } else { [0, 0, 0] }
    per_axis(axis => offsets[member][axis] - guess[axis])
  })
}

fn total_width(misses: [Miss]) -> Int {
  misses.sum(miss => miss.sum(amount => amount.abs().bit_width()))
}

pub fn write(edit encoder: Encoder, all_pieces: [Piece], coded: [CodedPiece]) {
  var model = Model {}
  for at, piece in all_pieces {
    write_offsets(edit encoder, edit model, piece, coded[at].offsets)
    encoder.put_number(edit model.anchor_count, coded[at].anchors.size)
    for anchor in coded[at].anchors {
      encoder.put_number(edit model.member, anchor.member)
      write_point(edit encoder, edit model, anchor.point)
    }
  }
}

pub fn read(edit decoder: Decoder, all_pieces: [Piece]) -> List<CodedPiece> {
  var model = Model {}, coded = List<CodedPiece>()
  for piece in all_pieces {
    offsets = read_offsets(edit decoder, edit model, piece)
    var anchors = List<Anchor>()
    for _ in 0..decoder.number_below(edit model.anchor_count, max_anchors + 1) {
      member = Member(decoder.number_below(edit model.member, piece.vertices.size))
      anchors.push(Anchor { member, point: read_point(edit decoder, edit model) })
    }

    coded.push(CodedPiece { offsets, anchors })
  }

  coded
}

fn write_offsets(edit encoder: Encoder, edit model: Model, piece: Piece, offsets: Offsets) {
  encoder.put_number(edit model.step, offsets.step - finest_step)
  if offsets.first_anchor is some(point) { write_point(edit encoder, edit model, point) }

  // Where a mesh is unevenly spaced, its offsets are mostly noise, and a prediction adds more.
  predicted = find_misses(piece, offsets.rounded, is_predicted: true)
  plain = find_misses(piece, offsets.rounded, is_predicted: false)
  is_predicted = total_width(predicted) < total_width(plain)
  encoder.put_bit(edit model.is_predicted, is_predicted)

  misses = if is_predicted { predicted } else { plain }
  for member, miss in misses {
    for axis, amount in miss {
      encoder.put_number(edit model.misses[axis][roughness(piece, misses, member, axis)], amount)
    }
  }
}

fn read_offsets(edit decoder: Decoder, edit model: Model, piece: Piece) -> Offsets {
  step = finest_step + decoder.number_below(edit model.step, coarsest_step - finest_step + 1)
  first_anchor = if piece.is_loose() { read_point(edit decoder, edit model) } else { none }
  is_predicted = decoder.bit(edit model.is_predicted)

  var rounded = List<Offset>(), misses = List<Miss>()
  for member in 0..piece.vertices.size {
    var offset: Offset = if is_predicted { predict(piece, rounded, member) } else { [0, 0, 0] }
    var miss = [0, 0, 0]
    for axis in 0..3 {
      miss[axis] = decoder.number(edit model.misses[axis][roughness(piece, misses, member, axis)])
      offset[axis] = StepCount.of(offset[axis] + miss[axis]) else fail Damaged {}
    }

    rounded.push(offset)
    misses.push(miss)
  }

  Offsets { step, rounded, first_anchor }
}

fn write_point(edit encoder: Encoder, edit model: Model, point: Point) {
  for axis in 0..3 {
    encoder.put_number(edit model.coordinate, point[axis] - model.last_point[axis])
  }

  model.last_point = point
}

fn read_point(edit decoder: Decoder, edit model: Model) -> Point {
  for axis in 0..3 {
    moved = model.last_point[axis] + decoder.number(edit model.coordinate)
    model.last_point[axis] = Coordinate.of(moved) else fail Damaged {}
  }

  model.last_point
}
