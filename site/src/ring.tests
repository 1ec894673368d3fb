import ./folding { segment_count }
import ./helpers { fold_orders }
import ./pose { unfolding_pose }
import ./stages { Fault }

fn distances(from: Point, points: [Point]) -> List<F64> {
  points.map(point => from.distance_to(point))
}

// The pin's own layer runs along every arm and round every corner, so its segments and creases are
// numbered as they are. That gives places to measure from, without asking which arm a layer is in.
test "a ring takes in every layer at its corner or arm, and is nearer to that than to any other" {
  for folds in fold_orders(2, 5) {
    for opened in 1..=folds.size {
      track = Track(unfolding_pose(folds, opened), sharpest: 0.4)
      (segments, arms) = (segment_count(folds.size), segment_count(opened))
      middles = List.filled_by(arms, arm => track.middle(arm))
      corners = List.filled_by(arms - 1, at => Bounds.around(track.crease(at)).center())
      for (places, is_corner) in [(middles, false), (corners, true)] {
        for at in 0..places.size {
          fault: Fault = if is_corner { :turn(at) } else { :notches(at) }
          points = points_at_fault(track, segments, Contradiction { opened, fault })
          expect points.size == segments / arms
          gaps = distances(Bounds.around(points).center(), places)
          expect gaps.min() == gaps[at]
        }
      }
    }
  }
}
