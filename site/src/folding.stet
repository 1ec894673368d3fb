// What folding in half does to a strip of paper.
//
// The strip stands on its edge and is seen from above. One end is pinned, and the rest points up
// the screen. A fold swings the far half to the left or the right, until it lies against the near
// half. Folds are listed in the order they're made, and segments are counted from the pin.

pub type Turn = left | right

pub fn Turn.opposite(self) -> Turn {
  claim result != self

  if self == :left { :right } else { :left }
}

// Beyond this, a segment would be too small to draw.
pub const most_folds = 10

pub type FoldCount = Int where 0 <= it <= most_folds

pub fn segment_count(fold_count: FoldCount) -> Size { 1 << fold_count }

pub proof fn every_fold_doubles_the_segments(folds: [Turn], next: Turn) {
  require folds.size < most_folds
  claim creases(folds + [next]).size + 1 == 2 * (creases(folds).size + 1)
}

// The turns of the same path, for someone who walks it from its other end.
pub fn walked_backward(turns: [Turn]) -> List<Turn> {
  claim result.size == turns.size
  claim every i in 0..turns.size { result[i] != turns[turns.size - 1 - i] }

  turns.reversed().map(turn => turn.opposite())
}

// The way that each crease turns, for someone who walks the opened strip from the pin.
pub fn creases(folds: [Turn]) -> List<Turn> {
  require folds.size <= most_folds
  claim never panics except ["deep recursion"]
  claim result.size + 1 == segment_count(folds.size)

  first = folds.first() else return []

  // The first fold is the middle crease. The later ones crease both halves at once, while the far
  // half is lying backward.
  half = creases(folds[1..])
  half + [first] + walked_backward(half)
}

pub proof fn creases_tell_the_folds(a: [Turn], b: [Turn]) {
  require a.size == b.size <= most_folds
  claim (creases(a) == creases(b)) == (a == b)

  if a.size > 0 { creases_tell_the_folds(a[1..], b[1..]) }
}

pub proof fn last_folds_make_the_first_creases(folds: [Turn], last: FoldCount) {
  require last <= folds.size <= most_folds
  claim creases(folds[folds.size - last..]) == creases(folds)[..segment_count(last) - 1]

  if last < folds.size { last_folds_make_the_first_creases(folds[1..], last) }
}

// The segment that lies in a layer of the folded packet. Layers are counted from the left.
pub fn segment_in_layer(folds: [Turn], layer: Size) -> Size {
  require folds.size <= most_folds and layer < segment_count(folds.size)
  claim never panics except ["deep recursion"]
  claim result < segment_count(folds.size)

  first = folds.first() else return 0

  // After the first fold, each segment of the near half travels with a partner from the far half.
  // Even segments point up the screen and odd ones down, which puts the partner on the other side.
  near = segment_in_layer(folds[1..], layer / 2)
  partner_side = if near % 2 == 0 { first } else { first.opposite() }
  side: Turn = if layer % 2 == 0 { :left } else { :right }
  if side == partner_side { segment_count(folds.size) - 1 - near } else { near }
}

pub proof fn layers_hold_different_segments(folds: [Turn], a: Size, b: Size) {
  require folds.size <= most_folds and a < b < segment_count(folds.size)
  claim segment_in_layer(folds, a) != segment_in_layer(folds, b)

  if a / 2 < b / 2 { layers_hold_different_segments(folds[1..], a / 2, b / 2) }
}

// A snip goes through `layers` neighboring layers, and misses the `skipped` ones to their left.
pub data Snip { skipped: Size, layers: Size }

// The segments that a snip leaves a notch in.
pub fn notches(folds: [Turn], snip: Snip) -> List<Size> {
  require folds.size <= most_folds
  require snip.skipped + snip.layers <= segment_count(folds.size)

  // Each clipped layer makes exactly one notch, on the strip and on a segment of its own.
  claim result.size == snip.layers
  claim every i, segment in result { segment == segment_in_layer(folds, snip.skipped + i) }
  claim every segment in result { segment < segment_count(folds.size) }
  claim every b in 0..result.size {
    every a in 0..b { result[a] != result[b] }
  }

  prove every b in 0..snip.layers {
    every a in 0..b {
      segment_in_layer(folds, snip.skipped + a) != segment_in_layer(folds, snip.skipped + b)
    }
  } by {
    layers_hold_different_segments(folds, snip.skipped + a, snip.skipped + b)
  }

  List.filled_by(snip.layers, i => segment_in_layer(folds, snip.skipped + i))
}
