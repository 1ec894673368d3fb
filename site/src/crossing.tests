import random
import ./folding { Turn, most_folds }
import ./helpers { fold_orders, turns }
import ./pairwise { is_impossible, resting_pose }
import ./scene { opened_track }

fn crosses(folds: [Turn], degrees: Int) -> Bool {
  crosses_itself(opened_track(resting_pose(folds, degrees)).points)
}

test "at 60°, a strip that goes round a triangle and out of its far side has crossed itself" {
  expect crosses(turns("LLR"), 60) and crosses(turns("LLLL"), 60)
  expect not crosses(turns("LLL"), 60)
}

test "every order of up to five folds agrees with the model, at every angle" {
  set_time_limit(120s)
  for folds in fold_orders(0, 5) {
    for degrees in 60..=180 {
      expect crosses(folds, degrees) == is_impossible(folds, degrees)
    }
  }
}

// Long strips come and go between these angles, often by a single crossing.
test "longer strips agree with the model near a right angle" {
  set_time_limit(120s)
  var rng = random.new(1)
  for count in 6..=most_folds {
    for degrees in 88..=102 {
      folds = List.filled_by(count, _ => Turn.all[rng.below(2)])
      expect crosses(folds, degrees) == is_impossible(folds, degrees)
    }
  }
}
