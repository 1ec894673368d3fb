import ./folding { segment_in_layer }
import ./helpers { fold_orders, turns }
import ./stages { arm_of }

// Each of dragon-1's clipped layers as "arm:layer", counted from 1.
fn dragon_after(opened: Size) -> Text {
  clipped_places(Snip { skipped: 11, layers: 4 }, 5, turns("LLRLL")[5 - opened..])
    .sorted_by(place => (place.arm, place.layer))
    .map(place => "{place.arm + 1}:{place.layer + 1}")
    .join(" ")
}

test dragon_after {
  0 => "1:12 1:13 1:14 1:15"
  1 => "2:2 2:3 2:4 2:5"
  2 => "3:4 3:5 3:6 3:7"
  3 => "3:4 6:2 6:3 6:4"
  4 => "3:2 6:1 6:2 11:1"
  5 => "3:1 6:1 22:1 27:1"
}

// The mat lays the paper out from the folds that are still closed, which is the other way round.
test "every layer goes to the arm and the place in it where the mat draws it" {
  for folds in fold_orders(1, 6) {
    for opened in 0..=folds.size {
      closed = folds.size - opened
      for layer in 0..segment_count(folds.size) {
        place = place_of(layer, folds.size, folds[closed..])
        segment = segment_in_layer(folds, layer)
        expect place.arm == arm_of(segment, opened)
        expect segment_in_layer(folds[..closed], place.layer) == segment / segment_count(opened)
      }
    }
  }
}
