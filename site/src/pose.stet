// How the paper is bent at each moment. Lengths are in segments.
//
// Folded layers are drawn a little apart, so that they can be counted and followed. Each crease is
// then an arc, which is wider the more layers it has to go round.
import math { pi }
import ./folding { FoldCount, Turn, creases, segment_count, segment_in_layer }
import ./geometry { mix }

// The angle is in radians, and is positive for a turn to the right.
pub data Bend { angle: F64, radius: F64 }

// Corners are rounded, so that the strip can be followed where it comes back to touch itself.
const corner_radius = 0.24

fn signed(turn: Turn, angle: F64) -> F64 {
  if turn == :right { angle } else { -angle }
}

// The whole strip, with every crease bent by the same angle.
pub fn opened_pose(folds: [Turn], radius: F64, angle: F64 = pi / 2.0) -> List<Bend> {
  creases(folds).map(turn => Bend { angle: signed(turn, angle), radius })
}

// The strip after its first `made` folds.
pub fn folding_pose(folds: [Turn], made: FoldCount) -> List<Bend> {
  length = F64(segment_count(folds.size - made))
  gap = length * min(0.07 + 0.02 * F64(made), 1.5 / F64(segment_count(made)))
  bundle_pose(folds, made, gap, Bend { angle: 0.0, radius: gap / 2.0 })
}

// The strip after its last `opened` folds have been opened to right angles.
pub fn unfolding_pose(folds: [Turn], opened: FoldCount) -> List<Bend> {
  if opened == 0 { return folding_pose(folds, folds.size) }
  closed = folds.size - opened
  layers = F64(segment_count(closed))
  gap = min(0.2 + 0.03 * F64(opened), 1.5 * 0.8.powi(opened) / layers)

  // Thicker arms need rounder corners, or they'd overlap where two corners meet.
  radius = corner_radius + 0.6 * gap * (layers - 1.0)
  bundle_pose(folds, closed, gap, Bend { angle: pi / 2.0, radius })
}

// The first `closed` folds make a bundle of layers that are `gap` apart. At each other crease, the
// innermost layer bends by `inner`, and the rest go round it.
fn bundle_pose(folds: [Turn], closed: FoldCount, gap: F64, inner: Bend) -> List<Bend> {
  layers = segment_count(closed)
  run_length = segment_count(folds.size - closed)
  var layer_of_run = List.filled(layers, 0)
  for layer in 0..layers {
    layer_of_run[segment_in_layer(folds[..closed], layer)] = layer
  }

  var bends = List<Bend>()
  for crease, turn in creases(folds) {
    run = crease / run_length
    layer = layer_of_run[run]
    if (crease + 1) % run_length == 0 {
      span = (layer_of_run[run + 1] - layer).abs()
      bends.push(Bend { angle: signed(turn, pi), radius: F64(span) * gap / 2.0 })
    } else {
      // Odd runs head back toward the pin, so their left is the bundle's right.
      depth = if (turn == :left) == (run % 2 == 0) { layer } else { layers - 1 - layer }
      bends.push(Bend { angle: signed(turn, inner.angle), radius: inner.radius + F64(depth) * gap })
    }
  }

  bends
}

pub fn blend(from: [Bend], to: [Bend], share: F64) -> List<Bend> {
  List.filled_by(from.size, i => Bend {
    angle: mix(from[i].angle, to[i].angle, share),
    radius: mix(from[i].radius, to[i].radius, share),
  })
}

// Like `blend`, for strips with different numbers of folds.
pub fn morph(from: [Bend], to: [Bend], share: F64) -> List<Bend> {
  if from.size < to.size { return morph(with_flat_creases(from), to, share) }
  if to.size < from.size { return morph(from, with_flat_creases(to), share) }
  blend(from, to, share)
}

// The same shape, with a crease that isn't bent in the middle of each segment. The segments are
// then half as long, so each radius is twice as many of them.
fn with_flat_creases(bends: [Bend]) -> List<Bend> {
  flat = Bend { angle: 0.0, radius: corner_radius }
  [flat] + bends.flat_map(bend => [Bend { ..bend, radius: 2.0 * bend.radius }, flat])
}
