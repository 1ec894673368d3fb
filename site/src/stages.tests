import ./folding { segment_in_layer }
import ./helpers { fold_orders, turns }

fn strip(folds: Str, notches: List<Size>) -> Strip { Strip { folds: turns(folds), notches } }

test "each opened fold doubles the arms, and shares the notches among them" {
  real = strip("LRL", [2, 5, 7])
  expect real.stage(0) == Stage { turns: [], notch_counts: [3] }
  expect real.stage(1) == Stage { turns: turns("L"), notch_counts: [1, 2] }
  expect real.stage(2) == Stage { turns: turns("LRR"), notch_counts: [1, 0, 2, 0] }
  expect real.stage(3) == Stage { turns: turns("LRRLLLR"), notch_counts: [0, 0, 1, 0, 0, 1, 0, 1] }
}

fn stop(folds: Str, marks: List<Size>) -> Contradiction? {
  first_contradiction(strip("LRL", [2, 5, 7]), strip(folds, marks))
}

expect stop("LRL", [7, 2, 5]) is none
expect stop("LRR", [2, 5, 7]) == Contradiction { opened: 1, fault: :turn(0) }
expect stop("LLL", [2, 5, 7]) == Contradiction { opened: 2, fault: :turn(1) }
expect stop("LRL", [2, 5, 6]) == Contradiction { opened: 1, fault: :notches(0) }
expect stop("LRL", [2, 5, 4]) == Contradiction { opened: 2, fault: :notches(0) }
expect stop("LRL", [2, 5, 0]) == Contradiction { opened: 3, fault: :notches(0) }

// Marks that go wrong early stop the strip before a turn that goes wrong later.
expect stop("LLL", [2, 5, 6]) == Contradiction { opened: 1, fault: :notches(0) }
expect stop("LLL", [2, 5, 4]) == Contradiction { opened: 2, fault: :turn(1) }

test "the half of the packet on the last fold's side is what swings out first" {
  for folds in fold_orders(1, 6) {
    layers = segment_count(folds.size)
    for layer in 0..layers {
      side: Turn = if layer < layers / 2 { :left } else { :right }
      expect (arm_of(segment_in_layer(folds, layer), 1) == 1) == (folds.last() == some(side))
    }
  }
}

test "the arms that are already out stay where they are" {
  for folds in fold_orders(1, 6) {
    for opened in 0..=folds.size {
      shown = Strip { folds, notches: [] }.stage(opened).turns
      expect shown == creases(folds)[..shown.size]
    }
  }
}
