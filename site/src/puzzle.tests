import codec
import sha256
import ./helpers { letters }

test "a puzzle has its level's folds, and a snip through some of the layers" (
  level: Level,
  seed: Size,
) {
  puzzle = deal(level, seed)
  Snip { skipped, layers } = puzzle.snip
  beyond = segment_count(level.folds) - skipped - layers
  expect puzzle.fold_count() == level.folds
  expect 1 <= layers <= level.most_layers and skipped + beyond > 0
  expect (skipped > 0 and beyond > 0) == level.cuts_inside
  expect puzzle.choices.size == if level == :hatchling { 2 } else { 4 }
}

test "folds, snips and the answer's place all vary" {
  puzzles = List.filled_by(200, seed => deal(:whelp, seed))
  expect Set.of(puzzles.map(puzzle => puzzle.strip.folds)).size == 8
  expect Set.of(puzzles.map(puzzle => puzzle.snip)).size == 4
  for place in 0..4 {
    expect puzzles.count(puzzle => puzzle.choices[place].mistakes.is_empty()) >= 30
  }
}

test "a puzzle's code deals it again" (level: Level, seed: Size) {
  expect from_code(deal(level, seed).code()) == deal(level, seed)
}

expect from_code(each("", "drake", "drake-", "drake--1", "kitten-3", "drake-99999999999999999999"))
  is none

// A digest of what a level's first thousand links have to keep: the folds, the snip, the right
// letter, and this many of the wrong cards.
fn kept_by_links(level: Level, wrong_cards: Size) -> Text {
  var lines = ""
  for seed in 0..1000 {
    puzzle = deal(level, seed)
    cards = puzzle.choices.map(choice => letters(choice.folds))
    right = letters(puzzle.strip.folds)
    wrong = cards.filter(card => card != right)[..wrong_cards].join(" ")
    lines.add("{right} {puzzle.snip.skipped} {puzzle.snip.layers} {puzzle.answer()} {wrong}\n")
  }

  codec.hex(sha256.sha256(lines)[..8])
}

// These were taken before any card made two mistakes. If one changes, shared links have too.
test kept_by_links {
  :hatchling, 1 => "b9bcb628bf911a07"
  :whelp, 3     => "4058cd5685357f50"
  :drake, 2     => "182c36cf79b15801"
  :wyvern, 2    => "e8cd588688ad3886"
  :dragon, 2    => "c1310580fd350882"
}
