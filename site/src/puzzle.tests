test "a puzzle has its level's folds, and a snip through some of the layers" (
  level: Level,
  seed: Size,
) {
  puzzle = deal(level, seed)
  Snip { skipped, layers } = puzzle.snip
  beyond = segment_count(level.folds) - skipped - layers
  expect puzzle.fold_count() == level.folds
  expect 1 <= layers <= level.most_layers and skipped + beyond > 0
  expect (skipped > 0 and beyond > 0) == level.cuts_inside
  expect puzzle.choices.size == if level == :hatchling { 2 } else { 4 }
}

test "folds, snips and the answer's place all vary" {
  puzzles = List.filled_by(200, seed => deal(:whelp, seed))
  expect Set.of(puzzles.map(puzzle => puzzle.strip.folds)).size == 8
  expect Set.of(puzzles.map(puzzle => puzzle.snip)).size == 4
  for place in 0..4 {
    expect puzzles.count(puzzle => puzzle.choices[place].mistake is none) >= 30
  }
}

test "a puzzle's code deals it again" (level: Level, seed: Size) {
  expect from_code(deal(level, seed).code()) == deal(level, seed)
}

expect from_code(each("", "drake", "drake-", "drake--1", "kitten-3", "drake-99999999999999999999"))
  is none
