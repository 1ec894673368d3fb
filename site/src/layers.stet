// Where the packet's layers go as its folds open. Arms are counted from the pin, and an arm's
// layers from the left, for someone who walks along it from the pin.
import ./folding { FoldCount, Snip, Turn, segment_count }

pub data Place { arm: Size, layer: Size }

// The two arms that are one until the next fold opens are each other's partners.
pub fn partner(arm: Size, opened: FoldCount) -> Size {
  require arm < 2 * segment_count(opened)

  2 * segment_count(opened) - 1 - arm
}

// Where a layer of the closed packet is once its `last_folds` have opened. This isn't told the
// folds that are still closed, so it can't give them away.
pub fn place_of(layer: Size, fold_count: FoldCount, last_folds: [Turn]) -> Place {
  require last_folds.size <= fold_count and layer < segment_count(fold_count)
  claim result.arm < segment_count(last_folds.size)
  claim result.layer < segment_count(fold_count - last_folds.size)

  fold = last_folds.first() else return Place { arm: 0, layer }
  before = place_of(layer, fold_count, last_folds[1..])
  half = segment_count(fold_count - last_folds.size)
  side: Turn = if before.layer < half { :left } else { :right }
  within_half = if side == :left { before.layer } else { before.layer - half }

  // The layers on the fold's side swing out, in reverse order.
  if side != fold { return Place { arm: before.arm, layer: within_half } }
  Place { arm: partner(before.arm, last_folds.size - 1), layer: half - 1 - within_half }
}

// The place of each clipped layer.
pub fn clipped_places(snip: Snip, fold_count: FoldCount, last_folds: [Turn]) -> List<Place> {
  List.filled_by(snip.layers, i => place_of(snip.skipped + i, fold_count, last_folds))
}
