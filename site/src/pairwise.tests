// A slow, plain model of paper that passes through itself. It tries every pair of straight pieces.
import math { pi }
import ./folding { Turn, creases }
import ./geometry { Point }
import ./helpers { letters }
import ./pose { Bend, opened_pose }
import ./scene { opened_scene }

fn side(from: Point, to: Point, point: Point) -> F64 {
  (to.x - from.x) * (point.y - from.y) - (to.y - from.y) * (point.x - from.x)
}

pub fn has_crossing(points: [Point]) -> Bool {
  for i in 1..points.size {
    for j in 1..i - 1 {
      (a, b, c, d) = (points[i - 1], points[i], points[j - 1], points[j])
      if side(a, b, c) * side(a, b, d) < -1e-12 and side(c, d, a) * side(c, d, b) < -1e-12 {
        return true
      }
    }
  }

  false
}

// How "Fold your own" bends the strip.
pub fn resting_pose(folds: [Turn], degrees: Int) -> List<Bend> {
  opened_pose(folds, 0.3, angle: pi - F64(degrees).to_radians())
}

pub fn is_impossible(folds: [Turn], degrees: Int) -> Bool {
  // At 60°, three like turns go round a triangle, and on along its first side. If the turns before
  // and after them go the other way, the strip joins itself from one side and leaves by the other.
  turns = letters(creases(folds))
  if degrees == 60 and (turns.contains("RLLLR") or turns.contains("LRRRL")) { return true }
  has_crossing(opened_scene(resting_pose(folds, degrees)).track.points)
}
