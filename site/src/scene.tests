import ./folding { Snip, notches, segment_count }
import ./helpers { fold_orders, turns }
import ./steps { instant_at, opened_at }

test "the paper stays on the mat while it moves" {
  for folds in fold_orders(2, 4) + [turns("LLLLL"), turns("LRLRR")] {
    for clock in 0..=opened_at(folds.size, folds.size) by 200 {
      bounds = scene_at(Strip { folds, notches: [] }, instant_at(folds.size, clock)).track.bounds()
      expect bounds.low.x > 20.0 and bounds.high.x < 610.0
      expect bounds.low.y > 20.0 and bounds.high.y < 490.0
    }
  }
}

test "the notches are drawn in the layers that were clipped" {
  for folds in fold_orders(2, 5) {
    strip = Strip { folds, notches: notches(folds, Snip { skipped: 1, layers: 2 }) }
    scene = scene_at(strip, instant_at(folds.size, opened_at(folds.size, 0)))
    layers = List.filled_by(segment_count(folds.size), i => scene.track.middle(i).x).sorted()
    drawn = scene.wall.notches.map(notch => notch.middle().x).sorted()
    expect drawn.size == 2
      and drawn[0].is_near(layers[1], 1e-6)
      and drawn[1].is_near(layers[2], 1e-6)
  }
}
