// Turns one piece of a mesh into rounded offsets, and recovers its shape from them.
//
// A member's offset is its position less the average of its neighbors' positions. Of all the shapes
// that pass through the anchors, the decoder finds the one whose offsets are closest to the stored
// ones, by least squares with each member weighted by its number of neighbors. An anchor's own
// offset counts too, which keeps the surface from puckering there.
//
// Solving that directly would square the Laplacian's condition number. So the shape is first solved
// without anchors, and then each anchor adds the gentlest bend that moves it into place while the
// earlier ones stay put. After each anchor, the encoder has just what the decoder will have.
import parallel
import ./fixed_point { shifted }
import ./grid { Coordinate, Point, per_axis }
import ./laplacian { Laplacian }
import ./pieces { Member, Piece }
import ./solver { Solver, Unstable }

// Offsets are rounded to multiples of 2^step grid units. An average is a fraction, so the finest
// step, which loses nothing for a vertex with under 4,096 neighbors, is less than a unit.
pub const finest_step = -12
pub const coarsest_step = 13
pub type Step = Int where finest_step <= it <= coarsest_step

const hub_degree = 1 << -finest_step

pub type StepCount = Int where -(1 << 60) <= it <= 1 << 60
pub type Offset = [StepCount; 3]

pub data Offsets {
  step: Step,
  rounded: List<Offset>,
  first_anchor: Point?,  // Where member 0 is, if the piece is loose.
}

// What follows from a piece's links alone.
pub type Frame { piece: read Piece, degrees: List<Int>, solver: Solver }

pub fn Frame.new(piece: Piece) -> Frame {
  var ground = List.filled(piece.vertices.size, u32(0))
  for link in piece.border { ground[link.member] += 1 }
  degrees = List.filled_by(ground.size, member => piece.links[member].size + ground[member])
  if piece.is_loose() { ground[0] = 1 }
  Frame { piece, degrees, solver: Solver(Laplacian(piece.links, ground)) }
}

// `own` and `border` are the piece's original points. With no neighbors, a member's offset is zero.
// With `repays_hubs`, what the finest step would lose is passed on instead.
pub fn Frame.round_offsets(
  self,
  own: [Point],
  border: [Point],
  step: Step,
  repays_hubs: Bool = false,
) -> Offsets {
  claim result.first_anchor == if @piece.is_loose() { own.get(0) } else { none }

  var totals = List.filled(own.size, [i128(0); 3])
  for member, links in @piece.links {
    for other in links { add_difference(edit totals[member], own[member], own[other]) }
  }

  for at, link in @piece.border {
    add_difference(edit totals[link.member], own[link.member], border[at])
  }

  if repays_hubs and step == finest_step { @repay_hubs(edit totals) }
  rounded = List.filled_by(totals.size, member => {
    per_axis(axis => count_steps(totals[member][axis], max(@degrees[member], 1), step))
  })

  first_anchor = if @piece.is_loose() { own[0] } else { none }
  Offsets { step, rounded, first_anchor }
}

// What's lost at a member with thousands of neighbors would pull on all that lies between it and
// whatever holds the piece. Adding it to its neighbors' totals, a unit to each, cancels that pull
// on the spot.
fn Frame.repay_hubs(self, edit totals: [[i128; 3]]) {
  for hub, degree in @degrees {
    if degree < hub_degree { continue }
    takers = @piece.links[hub].filter(other => @degrees[other] < hub_degree)
    for axis in 0..3 {
      total = totals[hub][axis]
      lost =
        Int(total - shifted(i128(count_steps(total, degree, finest_step)) * degree, finest_step))
      for other in takers.first_items(lost.abs()) { totals[other][axis] += lost.sign() }
    }
  }
}

fn add_difference(edit total: [i128; 3], own: Point, neighbor: Point) {
  for axis in 0..3 { total[axis] += own[axis] - neighbor[axis] }
}

// Returns the whole number of steps that's nearest to total / degree.
fn count_steps(total: i128, degree: Int, step: Step) -> StepCount {
  divisor = shifted(degree, step - finest_step)
  StepCount((2 * shifted(total, -finest_step) + divisor).floor_div(2 * divisor))
}

// A piece as the decoder has it, with a point for each member.
pub type Shape {
  pub readonly points: List<Point>,
  pub readonly first_anchor: Point?,
  bends: List<Bend> = [],
}
  // The shape passes exactly through each of its anchors, and no later bend moves one.
  claim if @first_anchor is some(point) {
    @points.get(0) == point and every bend in @bends { bend.shares.get(0) == 0 }
  }
  claim every bend in @bends { @points.get(bend.anchor.member) == bend.anchor.point }
  claim are_independent(@bends, @points.size)

pub spec fn Shape.anchors(self) -> [Anchor] { @bends.map(bend => bend.anchor) }

// Returns the shape that has these offsets, and hangs from the border as that was decoded.
pub fn Frame.recover(self, offsets: Offsets, border: [Point]) -> Shape {
  claim if succeeds {
    result.first_anchor == offsets.first_anchor and result.anchors() == []
  }

  axes = parallel.filled_by(3, axis => @recover_axis(offsets, border, axis))
  points = List.filled_by(@degrees.size, at => per_axis(axis => axes[axis][at]))
  Shape { points, first_anchor: offsets.first_anchor }
}

fn Frame.recover_axis(self, offsets: Offsets, border: [Point], axis: Int) -> List<Coordinate> {
  claim if succeeds and offsets.first_anchor is some(point) {
    @degrees.size > 0 and result.get(0) == point[axis]
  }

  var load = List.filled_by(@degrees.size, member => {
    shifted(i128(offsets.rounded[member][axis]) * @degrees[member], offsets.step)
  })

  for at, link in @piece.border { load[link.member] += border[at][axis] }
  @balance(edit load)

  solved = @solver.solve(load)
  origin = if offsets.first_anchor is some(point) { i128(point[axis]) - solved[0] } else { 0 }
  solved.map(x => Coordinate.of(origin + x) else fail Unstable {})
}

// A loose piece's true loads add up to zero, but rounded ones don't. This spreads the excess over
// all of its members, or it would all pull on the first anchor and raise a spike there.
fn Frame.balance(self, edit load: [i128]) {
  total_degree = @degrees.sum()
  if not @piece.is_loose() or total_degree == 0 { return }

  excess = load.sum()
  (share, remainder) = (excess.floor_div(total_degree), Int(excess.floor_mod(total_degree)))
  var carry = 0
  for member, degree in @degrees {
    carry += remainder * degree
    load[member] -= share * degree + carry / total_degree
    carry %= total_degree
  }
}

pub data Anchor { member: Member, point: Point }

// Returns how each member moves when one is pulled, if the offsets are to change as little as they
// can. It's to no particular scale, and only the border or the first anchor holds the piece.
pub fn Frame.response(self, pulled: Member) -> List<Int> {
  var load = List.filled(@degrees.size, i128(0))
  load[pulled] = 1
  offset_changes = @solver.estimate(load).values
  for member, change in offset_changes { load[member] = i128(change) * @degrees[member] }
  @balance(edit load)

  moves = @solver.estimate(load).values
  origin = if @piece.is_loose() { moves[0] } else { 0 }
  moves.map(distance => distance - origin)
}

// How far each member moves when an anchor's member moves by 2^share_bits. An i32 has room for 16
// times that. A bend that needs more is a lever, which would do more harm than good.
data Bend { anchor: Anchor, shares: List<i32> }

const share_bits = 27

// Each bend moves its own anchor all the way, and the earlier anchors not at all.
spec fn are_independent(bends: [Bend], size: Int) -> Bool {
  every at, bend in bends { bend.shares.size == size and spares(bend, bends[..at]) }
}

spec fn spares(bend: Bend, earlier: [Bend]) -> Bool {
  bend.shares.get(bend.anchor.member) is some(share)
    and share == 1 << share_bits
    and every other in earlier { bend.shares.get(other.anchor.member) == 0 }
}

// Bends the shape so that it passes through one more anchor. `response` is for the anchor's member.
pub fn Shape.pin(edit self, anchor: Anchor, take response: List<Int>) {
  require response.size == @points.size, @first_anchor is none or response[0] == 0
  claim @first_anchor == old @first_anchor
  claim if succeeds { @anchors() == (old self).anchors() + [anchor] }

  bend = Bend.new(anchor, response, @bends)
  from = @points[anchor.member]
  @points = List.filled_by(@points.size, member => {
    (point, share) = (@points[member], bend.shares[member])
    [
      moved(point[0], anchor.point[0] - from[0], share),
      moved(point[1], anchor.point[1] - from[1], share),
      moved(point[2], anchor.point[2] - from[2], share),
    ]
  })

  @bends.push(bend)
}

inline fn moved(coordinate: Coordinate, distance: Int, share: i32) -> Coordinate {
  Coordinate.of(coordinate + share_of(distance, share)) else fail Unstable {}
}

// Takes enough of each earlier bend out of the response to leave that bend's anchor where it is.
fn Bend.new(anchor: Anchor, take response: List<Int>, earlier: [Bend]) -> Bend {
  proved require are_independent(earlier, response.size)
  claim if succeeds {
    result.anchor == anchor
      and result.shares.size == (old response).size
      and spares(result, earlier)
  }

  claim if succeeds
      and (old response).get(0) == 0
      and every bend in earlier { bend.shares.get(0) == 0 } {
    result.shares.get(0) == 0
  }

  spec given = response
  for done, bend in earlier {
    invariant every other in earlier[..done] { response.get(other.anchor.member) == 0 }
    invariant if given.get(0) == 0 and every other in earlier { other.shares.get(0) == 0 } {
      response.get(0) == 0
    }

    slip = response[bend.anchor.member]
    for at, edit value in response {
      value = Int.of(value - share_of(slip, bend.shares[at])) else fail Unstable {}
    }
  }

  travel = response[anchor.member]
  if travel <= 0 { fail Unstable {} }
  shares = response.map(value => i32.of(shifted(value, share_bits) / travel) else fail Unstable {})
  Bend { anchor, shares }
}

inline fn share_of(distance: Int, share: i32) -> i128 {
  claim if share == 0 { result == 0 }
  claim if share == 1 << share_bits { result == distance }

  shifted(i128(distance) * share, -share_bits)
}
