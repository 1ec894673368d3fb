// Where the packet's layers go as its folds open. Arms are counted from the pin, and an arm's
// layers from the left, for someone who walks along it from the pin.
import ./folding { FoldCount, Snip, Turn, most_folds, segment_count, segment_in_layer }
import ./stages { arm_of }

pub data Place { arm: Size, layer: Size }

// The two arms that are one until the next fold opens are each other's partners.
pub fn partner(arm: Size, opened: FoldCount) -> Size {
  require arm < 2 * segment_count(opened)

  2 * segment_count(opened) - 1 - arm
}

// Where a layer of the closed packet is once its `last_folds` have opened. This isn't told the
// folds that are still closed, so it can't give them away.
pub fn place_of(layer: Size, fold_count: FoldCount, last_folds: [Turn]) -> Place {
  require last_folds.size <= fold_count and layer < segment_count(fold_count)
  claim result.arm < segment_count(last_folds.size)
  claim result.layer < segment_count(fold_count - last_folds.size)

  fold = last_folds.first() else return Place { arm: 0, layer }
  before = place_of(layer, fold_count, last_folds[1..])
  half = segment_count(fold_count - last_folds.size)
  side: Turn = if before.layer < half { :left } else { :right }
  within_half = if side == :left { before.layer } else { before.layer - half }

  // The layers on the fold's side swing out, in reverse order.
  if side != fold { return Place { arm: before.arm, layer: within_half } }
  Place { arm: partner(before.arm, last_folds.size - 1), layer: half - 1 - within_half }
}

// The place of each clipped layer.
pub fn clipped_places(snip: Snip, fold_count: FoldCount, last_folds: [Turn]) -> List<Place> {
  List.filled_by(snip.layers, i => place_of(snip.skipped + i, fold_count, last_folds))
}

// The rule that a working teaches is true of the real strip. It takes each layer to the arm that
// has its segment, and to the place in that arm where the closed folds lay that part of the strip.
pub proof fn layers_follow_the_strip(folds: [Turn], layer: Size, opened: FoldCount) {
  require opened <= folds.size <= most_folds and layer < segment_count(folds.size)

  spec closed = folds.size - opened
  spec place = place_of(layer, folds.size, folds[closed..])
  spec segment = segment_in_layer(folds, layer)
  claim place.arm == arm_of(segment, opened)
  claim segment_in_layer(folds[..closed], place.layer) == segment / segment_count(opened)

  if opened > 0 {
    layers_follow_the_strip(folds, layer, opened - 1)
    before = place_of(layer, folds.size, folds[closed + 1..])
    last_fold_opens(folds[..closed + 1], before.layer)
    arms_split(segment, opened - 1)
  }
}

proof fn last_fold_opens(folds: [Turn], layer: Size) {
  require 1 <= folds.size <= most_folds and layer < segment_count(folds.size)

  spec last = folds.size - 1
  spec half = segment_count(last)
  spec swings = (layer < half) == (folds[last] == :left)
  spec within_half = if layer < half { layer } else { layer - half }
  spec segment = segment_in_layer(folds, layer)
  claim swings == (arm_of(segment, 1) == 1)
  claim segment / 2
    == segment_in_layer(folds[..last], if swings { half - 1 - within_half } else { within_half })

  if last > 0 { last_fold_opens(folds[1..], layer / 2) }
}

proof fn arms_split(segment: Size, opened: FoldCount) {
  require opened < most_folds

  spec run = segment / segment_count(opened)
  spec arm = arm_of(segment, opened)
  claim segment / segment_count(opened + 1) == run / 2
  claim arm_of(segment, opened + 1) == if arm_of(run, 1) == 1 { partner(arm, opened) } else { arm }
}
