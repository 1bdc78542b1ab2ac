// The encoder's choices for one piece: how finely to round its offsets, and where to anchor it.
part fit_rules

import ./grid { Point, Radius, exact_squared_distance, squared_distance }
import ./pieces { Member, Piece }
import ./shape { Anchor, Frame, Offsets, Shape, Step, coarsest_step, finest_step }
import ./solver { Unstable }
import ./tilt_goal { TiltGoal }

// The step is at most this fraction of the tolerance, so that rounding leaves no visible ripples.
const steps_per_radius = 8

// The step is also fine enough that a surface wanders at most this many tolerances before it's
// anchored. That keeps its anchors in the tens, however many vertices it has. Allowing more makes
// the file a little smaller, but each anchor takes two solves.
const max_wander = 8

// A vertex on a crease has at most two neighbors, so its offset is a whole number of half units.
const exact_crease_step = -1

// This is part of the format, since the decoder keeps a list as long as the piece for each anchor.
// A piece that would need more gets a finer step.
pub const max_anchors = 127

pub data CodedPiece { offsets: Offsets, anchors: List<Anchor> }

// A piece's code, and the points that it decodes to.
pub data Fit { coded: CodedPiece, points: List<Point> }

// `targets` and `original_border` are points as they were, and `border` is as it decodes.
pub fn fit_piece(
  piece: Piece,
  targets: [Point],
  original_border: [Point],
  border: [Point],
  radius: Radius,
  tilt_goal: TiltGoal?,
) -> Fit {
  claim if succeeds {
    is_fit(piece, result.coded, border, result.points, targets, radius)
  }

  // A crease is rounded finely enough to need no new anchors, and to leave half of the tolerance to
  // the surfaces that hang from it. So the mesh's greatest error, while it's too great, is always
  // on a surface, and no anchor affects any piece but its own.
  (goal, wander) = match piece.role {
    :junction | :crease => (radius / 2, radius / 2)
    :surface => (Int(radius), radius * max_wander)
  }

  frame = Frame(piece)
  var step = Step(min((radius / steps_per_radius).bit_width() - 1, coarsest_step))

  // A crease can't go by the triangles beside it, or a dent there would change it. They may be as
  // narrow as any that the limit covers, so it loses nothing.
  if tilt_goal is not none and piece.role is :crease { step = exact_crease_step }

  loop {
    offsets =
      frame.round_offsets(targets, original_border, step, repays_hubs: tilt_goal is not none)

    // What's unstable with this step may not be with half of it.
    halvings = {
      var recovered = frame.recover(offsets, border)
      error = greatest_squared_error(targets, recovered.points)

      // With no finer step to try, it's up to the anchors, however far the surface has wandered.
      if error <= i128(wander) * wander or (step == finest_step and piece.role is :surface) {
        anchors = add_anchors(frame, edit recovered, targets, goal)

        // Anchors only go by distance, so it takes a finer step to mend a tilt. If there's none,
        // the decoded mesh may yet pass, since the goal asks a little more than the limit does.
        ratio = if tilt_goal is some(asked) {
          asked.worst_ratio(targets + original_border, recovered.points + border, radius)
        } else {
          0.0
        }

        if ratio <= 1.0 or step == finest_step {
          return Fit { coded: CodedPiece { offsets, anchors }, points: recovered.points }
        }

        halvings_for_tilt(ratio)
      } else {
        halvings_needed(error, wander)
      }
    } catch Unstable {} {
      1
    }

    if step == finest_step { fail Unstable {} }
    step = max(step - halvings, finest_step)
  }
}

// Error is roughly proportional to the step, so this guesses how often to halve it. It guesses low.
fn halvings_needed(squared_error: i128, limit: Int) -> Int {
  var halvings = 1
  while squared_error >> (2 * halvings + 2) > i128(limit) * limit { halvings += 1 }
  halvings
}

// So is tilt, and this guesses low too.
fn halvings_for_tilt(ratio: F64) -> Int {
  ratio.log2().floor().to_int_clamped(1, coarsest_step - finest_step)
}

fn greatest_squared_error(targets: [Point], points: [Point]) -> i128 {
  claim points.size == targets.size
    and every member, target in targets { exact_squared_distance(target, points[member]) <= result }

  worst = worst_member(targets, points)
  squared_distance(targets[worst], points[worst])
}

// Anchors one member at a time, and measures again after each, until all are within `goal`.
fn add_anchors(
  frame: Frame,
  edit recovered: Shape,
  targets: [Point],
  goal: Radius,
) -> List<Anchor> {
  // The list has each anchor that was pinned, in order, and each was due after those before it.
  claim if succeeds { bent(frame, old recovered, result) == recovered }
  claim if succeeds { were_due(frame, old recovered, result, targets, goal) }
  claim if succeeds and are_within(targets, (old recovered).points, goal) { result.is_empty() }

  claim before Shape.pin(current, anchor, _) {
    is_worst(anchor.member, targets, current.points) and anchor.point == targets[anchor.member]
  }

  // No anchor is spent on a member that was close enough, and no member is left too far out.
  claim before Shape.pin(current, anchor, _) {
    exact_squared_distance(anchor.point, current.points[anchor.member]) > goal * goal
  }

  claim if succeeds {
    every member, target in targets {
      exact_squared_distance(target, recovered.points[member]) <= goal * goal
    }
  }

  var anchors = List<Anchor>()
  loop {
    invariant bent(frame, old recovered, anchors) == recovered
    invariant were_due(frame, old recovered, anchors, targets, goal)

    worst = worst_member(targets, recovered.points)
    if squared_distance(targets[worst], recovered.points[worst]) <= i128(goal) * goal { break }
    if anchors.size == max_anchors { fail Unstable {} }

    anchor = Anchor { member: Member(worst), point: targets[worst] }
    recovered.pin(anchor, frame.response(anchor.member))
    anchors.push(anchor)
  }

  anchors
}

// A tie goes to the earliest member.
fn worst_member(targets: [Point], points: [Point]) -> Size {
  require targets.size == points.size, targets.size > 0
  claim is_worst(result, targets, points)

  var worst: Size = 0, greatest = squared_distance(targets[0], points[0])
  for member, target in targets {
    invariant greatest == exact_squared_distance(targets[worst], points[worst])

    error = squared_distance(target, points[member])
    if error > greatest { (worst, greatest) = (member, error) }
  }

  worst
}
