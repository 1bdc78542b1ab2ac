// The encoder's choices for one piece: how finely to round its offsets, and where to anchor it.
part fit_rules

import ./grid { Point, Radius, exact_squared_distance, squared_distance }
import ./neighbors { Role }
import ./pieces { Member, Piece }
import ./shape { Anchor, Frame, Offsets, Shape, Step, coarsest_step, finest_step }
import ./solver { Unstable }
import ./tilt_goal { TiltGoal }

// The step is at most this fraction of the tolerance, so that rounding leaves no visible ripples.
const steps_per_radius = 8

// The step is also fine enough that a surface wanders at most this many tolerances before it's
// anchored. That keeps its anchors in the tens, however many vertices it has. Allowing more makes
// the file a little smaller, but each anchor takes two solves.
const max_wander = 8

// A vertex on a crease has at most two neighbors, so its offset is a whole number of half units.
const exact_crease_step = -1

// This is part of the format, since the decoder keeps a list as long as the piece for each anchor.
// A piece that would need more gets a finer step.
pub const max_anchors = 127

pub data CodedPiece { offsets: Offsets, anchors: List<Anchor> }

// A piece's code, and the points that it decodes to.
pub data Fit { coded: CodedPiece, points: List<Point> }

// `targets` and `original_border` are points as they were, and `border` is as it decodes.
pub fn fit_piece(
  piece: Piece,
  targets: [Point],
  original_border: [Point],
  border: [Point],
  radius: Radius,
  tilt_goal: TiltGoal?,
) -> Fit {
  claim if succeeds {
    is_fit(piece, result.coded, border, result.points, targets, radius)
  }

  job = Job { role: piece.role, targets, original_border, border, radius, tilt_goal }
  frame = Frame(piece)
  Rounding { first_step, repays_hubs } = job.rounding()
  var step = first_step
  loop {
    offsets = frame.round_offsets(targets, original_border, step, repays_hubs)

    // What's unstable with this step may not be with half of it.
    attempt = job.attempt(frame, offsets) catch Unstable {} { :too_coarse(halvings: 1) }
    match take attempt {
      :fitted(found) => return found
      :too_coarse(_) if step == finest_step => fail Unstable {}
      :too_coarse(halvings) => step = max(step - halvings, finest_step)
    }
  }
}

// What a piece has to be fitted to, whichever step is tried.
type Job {
  role: Role,
  targets: [Point],
  original_border: [Point],
  border: [Point],
  radius: Radius,
  tilt_goal: read TiltGoal?,
}

type Rounding { first_step: Step, repays_hubs: Bool }

fn Job.rounding(self) -> Rounding {
  coarse = Step(min((@radius / steps_per_radius).bit_width() - 1, coarsest_step))

  // With no limit on tilt, anchors make up for what the finest step loses at a hub, so repaying it
  // would change the file for nothing. They only go by distance, so they can't do that for a limit.
  if @tilt_goal is none { return Rounding { first_step: coarse, repays_hubs: false } }

  // A crease can't go by the triangles beside it, or a dent there would change it. They may be as
  // narrow as any that the limit covers, so it loses nothing.
  first_step = if @role is :crease { exact_crease_step } else { coarse }
  Rounding { first_step, repays_hubs: true }
}

// Returns how far a member may be from its target before the piece is anchored, and after.
//
// A crease is rounded finely enough to need no new anchors, and to leave half of the tolerance to
// the surfaces that hang from it. So the mesh's greatest error, while it's too great, is always on
// a surface, and no anchor affects any piece but its own.
fn Job.distances(self) -> (Int, Radius) {
  match @role {
    :junction | :crease => (@radius / 2, @radius / 2)
    :surface => (@radius * max_wander, @radius)
  }
}

type Attempt = fitted(Fit) | too_coarse(halvings: Int)

// Recovers the piece from one set of offsets, and anchors it.
fn Job.attempt(self, frame: Frame, take offsets: Offsets) -> Attempt {
  (wander, max_error) = @distances()
  is_finest = offsets.step == finest_step
  var recovered = frame.recover(offsets, @border)

  // With no finer step to try, it's up to the anchors, however far a surface has wandered.
  error = greatest_squared_error(@targets, recovered.points)
  if error > i128(wander) * wander and not (is_finest and @role is :surface) {
    return :too_coarse(halvings_for_error(error, wander))
  }

  anchors = add_anchors(frame, edit recovered, @targets, max_error)

  // Anchors only go by distance, so it takes a finer step to mend a tilt. If there's none, the
  // decoded mesh may yet pass, since the goal asks a little more than the limit does.
  if not is_finest and @halvings_for_tilt(recovered.points) is some(halvings) {
    return :too_coarse(halvings)
  }

  :fitted(Fit { coded: CodedPiece { offsets, anchors }, points: recovered.points })
}

// Error is roughly proportional to the step, so this guesses how often to halve it. It guesses low.
fn halvings_for_error(squared_error: i128, limit: Int) -> Int {
  var halvings = 1
  while squared_error >> (2 * halvings + 2) > i128(limit) * limit { halvings += 1 }
  halvings
}

// So is tilt, and this guesses low too. It's none if there's no limit, or the points meet the goal.
fn Job.halvings_for_tilt(self, points: [Point]) -> Int? {
  goal = try @tilt_goal
  ratio = goal.worst_ratio(@targets + @original_border, points + @border, @radius)
  if ratio <= 1.0 { return none }
  ratio.log2().floor().to_int_clamped(1, coarsest_step - finest_step)
}

fn greatest_squared_error(targets: [Point], points: [Point]) -> i128 {
  claim points.size == targets.size
    and every member, target in targets { exact_squared_distance(target, points[member]) <= result }

  worst = worst_member(targets, points)
  squared_distance(targets[worst], points[worst])
}

// Anchors one member at a time, and measures again after each, until all are within `max_error`.
fn add_anchors(
  frame: Frame,
  edit recovered: Shape,
  targets: [Point],
  max_error: Radius,
) -> List<Anchor> {
  // The list has each anchor that was pinned, in order, and each was due after those before it.
  claim if succeeds { bent(frame, old recovered, result) == recovered }
  claim if succeeds { were_due(frame, old recovered, result, targets, max_error) }
  claim if succeeds and are_within(targets, (old recovered).points, max_error) { result.is_empty() }

  // No member is left too far out.
  claim if succeeds {
    every member, target in targets {
      exact_squared_distance(target, recovered.points[member]) <= max_error * max_error
    }
  }

  var anchors = List<Anchor>()
  loop {
    invariant bent(frame, old recovered, anchors) == recovered
    invariant were_due(frame, old recovered, anchors, targets, max_error)

    worst = worst_member(targets, recovered.points)
    if squared_distance(targets[worst], recovered.points[worst]) <= i128(max_error) * max_error {
      break
    }

    if anchors.size == max_anchors { fail Unstable {} }

    anchor = Anchor { member: Member(worst), point: targets[worst] }
    recovered.pin(anchor, frame.response(anchor.member))
    anchors.push(anchor)
  }

  anchors
}

// A tie goes to the earliest member.
fn worst_member(targets: [Point], points: [Point]) -> Size {
  require targets.size == points.size, targets.size > 0
  claim is_worst(result, targets, points)

  var worst: Size = 0, greatest = squared_distance(targets[0], points[0])
  for member, target in targets {
    invariant greatest == exact_squared_distance(targets[worst], points[worst])

    error = squared_distance(target, points[member])
    if error > greatest { (worst, greatest) = (member, error) }
  }

  worst
}
