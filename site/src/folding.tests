import ./helpers { fold_orders, turns }

expect creases([]).is_empty()
expect creases(turns("LL")) == turns("LLR")
expect creases(turns("RL")) == turns("LRR")

// This is the regular paperfolding sequence, OEIS A014577.
expect creases(turns("LLLL")) == turns("LLRLLRRLLLRRLRR")

expect notches(turns("LL"), Snip { skipped: 0, layers: 4 }) == [1, 2, 3, 0]
expect notches(turns("LR"), Snip { skipped: 0, layers: 4 }) == [3, 0, 1, 2]
expect notches(turns("LR"), Snip { skipped: 1, layers: 2 }) == [0, 1]

// A plain model that folds as hands do. It has a pile of segments at each place along the strip.
type Paper { piles: List<List<Int>>, creases: List<Turn?> }

fn fold_by_hand(folds: [Turn]) -> Paper {
  size = 1 << folds.size
  var paper = Paper { piles: List.filled_by(size, i => [i]), creases: List.filled(size - 1, none) }
  for fold in folds {
    piles = copy paper.piles
    middle = piles.size / 2
    for layer, below in piles[middle - 1] {
      above = piles[middle][layer]
      paper.creases[min(below, above)] = if below < above { fold } else { fold.opposite() }
    }

    paper.piles = List.filled_by(middle, place => {
      swung = piles[piles.size - 1 - place].reversed()
      if fold == :left { swung + piles[place] } else { piles[place] + swung }
    })
  }

  paper
}

test "creases and layers match a strip that's folded by hand" {
  for folds in fold_orders(0, 7) {
    paper = fold_by_hand(folds)
    expect creases(folds).map(turn => some(turn)) == paper.creases
    for layer, segment in paper.piles[0] { expect segment_in_layer(folds, layer) == segment }
  }
}
