import ./geometry { Point }
import ./helpers { fold_orders, turns }
import ./pairwise { has_crossing }
import ./stages { arm_of }
import ./track { Track }

test "two left folds open to a hook that goes up, left, down and left" {
  track = Track(unfolding_pose(turns("LL"), 2))
  middles = List.filled_by(4, segment => track.middle(segment).svg())
  expect middles == ["0.0,-0.5", "-0.7,-1.2", "-1.5,-0.5", "-2.2,0.2"]
}

test "each fold is drawn on the side that it's named for" {
  for folds in fold_orders(1, 5) {
    for fold, turn in folds {
      track = Track(blend(folding_pose(folds, fold), folding_pose(folds, fold + 1), 0.5))
      far_end = track.middle(segment_count(folds.size - fold) - 1)
      expect (far_end.x < 0.0) == (turn == :left)
    }
  }
}

test "the packet's layers are drawn level, in the order that the rules give" {
  for folds in fold_orders(1, 5) {
    track = Track(folding_pose(folds, folds.size))
    for layer in 1..segment_count(folds.size) {
      left = track.middle(segment_in_layer(folds, layer - 1))
      right = track.middle(segment_in_layer(folds, layer))
      expect right.x - left.x > 0.04 and right.y.is_near(left.y, 1e-9)
    }
  }
}

test "at each stage, a segment is drawn beside the others in its arm" {
  for folds in fold_orders(1, 5) {
    for opened in 0..=folds.size {
      track = Track(unfolding_pose(folds, opened))
      for segment in 0..segment_count(folds.size) {
        arm = arm_of(segment, opened)
        (start, end) = (track.along(arm, 0.0), track.along(arm, 1.0))
        middle = track.middle(segment)
        expect middle.distance_to(start).is_near(middle.distance_to(end), 1e-9)
        expect middle.distance_to(track.middle(arm)) < 1.5
      }
    }
  }
}

test "paper that's at rest never passes through itself" {
  for folds in fold_orders(1, 5) {
    for count in 0..=folds.size {
      expect not has_crossing(Track(folding_pose(folds, count), sharpest: 0.4).points)
      expect not has_crossing(Track(unfolding_pose(folds, count), sharpest: 0.4).points)
    }
  }
}

test "a new fold starts from the shape that was there" {
  (before, after) = (opened_pose(turns("LR"), 0.3), opened_pose(turns("LRRL"), 0.3))
  end = Track(before).along(3, 1.0)
  start = Track(morph(before, after, 0.0))
  expect start.along(15, 1.0).distance_to(Point { x: 4.0 * end.x, y: 4.0 * end.y }) < 1e-9
  expect morph(after, before, 0.0) == after
}
