import ./folding { Snip }
import ./puzzle { Level, deal }

fn clipping(level: Level, skipped: Size, layers: Size) -> Text {
  for seed in 0..1000 {
    puzzle = deal(level, seed)
    if puzzle.snip == (Snip { skipped, layers }) { return clipped_layers(puzzle) }
  }

  panic("no puzzle has that snip")
}

// A snip that misses just one outer layer mustn't be said to be on that side.
test clipping {
  :drake, 0, 2   => "2 of the 16 layers, on the left"
  :wyvern, 1, 2  => "layers 2 to 3 of 16, counted from the left"
  :wyvern, 13, 2 => "layers 14 to 15 of 16, counted from the left"
  :drake, 14, 2  => "2 of the 16 layers, on the right"
}
