// What a piece's code stands for, and the rule for its anchors. The encoder and the decoder are
// both proved against this, so the errors here are those that the decoder sees. None of it runs.
part of fit

pub spec fn decodes_to(piece: Piece, coded: CodedPiece, border: [Point], points: [Point]) -> Bool {
  opaque
  shape_after(piece, coded.offsets, border, coded.anchors) is some(found) and found.points == points
}

// Returns the shape that's recovered from the offsets and then bent through each anchor in turn.
pub spec fn shape_after(
  piece: Piece,
  offsets: Offsets,
  border: [Point],
  anchors: [Anchor],
) -> Shape? {
  if border.size > Size.max_items() { return none }
  bent(Frame(piece), try unanchored(Frame(piece), offsets, border), anchors)
}

pub spec fn bent(frame: Frame, start: Shape, anchors: [Anchor]) -> Shape? {
  claim if result is some(found) {
    found.first_anchor == start.first_anchor and found.anchors() == start.anchors() + anchors
  }

  anchor = anchors.last() else return start
  pinned(frame, try bent(frame, start, anchors[..anchors.size - 1]), anchor)
}

fn unanchored(frame: Frame, offsets: Offsets, border: [Point]) -> Shape? {
  frame.recover(offsets, border) catch _ { return none }
}

fn pinned(frame: Frame, before: Shape, anchor: Anchor) -> Shape? {
  var after = copy before
  after.pin(anchor, frame.response(anchor.member)) catch _ { return none }
  after
}

pub spec fn is_anchored(member: Int, piece: Piece, coded: CodedPiece) -> Bool {
  (member == 0 and piece.is_loose()) or any anchor in coded.anchors { anchor.member == member }
}

pub proof fn anchors_are_met(piece: Piece, coded: CodedPiece, border: [Point], points: [Point]) {
  require decodes_to(piece, coded, border, points)
  claim if coded.offsets.first_anchor is some(point) { points.get(0) == point }
  claim every anchor in coded.anchors { points.get(anchor.member) == anchor.point }
}

// The code brings the piece to `points`, which are close enough, by the anchors that the rule
// picks.
pub spec fn is_fit(
  piece: Piece,
  coded: CodedPiece,
  border: [Point],
  points: [Point],
  targets: [Point],
  radius: Int,
) -> Bool {
  decodes_to(piece, coded, border, points)
    and are_within(targets, points, if piece.role is :surface { radius } else { radius / 2 })
    and (piece.role is :surface or coded.anchors.is_empty())
    and coded.offsets.first_anchor == (if piece.is_loose() { targets.get(0) } else { none })
    and every at, anchor in coded.anchors {
      shape_after(piece, coded.offsets, border, coded.anchors[..at]) is some(before)
        and is_due(anchor, targets, before.points, radius)
    }
}

spec fn were_due(
  frame: Frame,
  start: Shape,
  anchors: [Anchor],
  targets: [Point],
  max_error: Int,
) -> Bool {
  every at, anchor in anchors {
    bent(frame, start, anchors[..at]) is some(before)
      and is_due(anchor, targets, before.points, max_error)
  }
}

// The anchor puts the member with the greatest error back in its place, and that error is too
// great.
pub spec fn is_due(anchor: Anchor, targets: [Point], points: [Point], max_error: Int) -> Bool {
  is_worst(anchor.member, targets, points)
    and anchor.point == targets[anchor.member]
    and exact_squared_distance(anchor.point, points[anchor.member]) > max_error * max_error
}

spec fn is_worst(member: Int, targets: [Point], points: [Point]) -> Bool {
  0 <= member < targets.size and points.size == targets.size and every other, target in targets {
    exact_squared_distance(target, points[other])
      <= exact_squared_distance(targets[member], points[member])
  }
}

pub spec fn are_within(targets: [Point], points: [Point], max_error: Int) -> Bool {
  points.size == targets.size and every at, target in targets {
    exact_squared_distance(target, points[at]) <= max_error * max_error
  }
}
