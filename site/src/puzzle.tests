import codec
import sha256
import ./choices { Mistake }
import ./helpers { letters }

test "a puzzle has its level's folds, and a snip through some of the layers" (
  level: Level,
  seed: Size,
) {
  puzzle = deal(level, seed)
  Snip { skipped, layers } = puzzle.snip
  beyond = segment_count(level.folds) - skipped - layers
  expect puzzle.fold_count() == level.folds
  expect 1 <= layers <= level.most_layers and skipped + beyond > 0
  expect (skipped > 0 and beyond > 0) == level.cuts_inside
  expect puzzle.choices.size == if level == :hatchling { 2 } else { 4 }
}

test "folds, snips and the answer's place all vary" {
  puzzles = List.filled_by(200, seed => deal(:whelp, seed))
  expect Set.of(puzzles.map(puzzle => puzzle.strip.folds)).size == 8
  expect Set.of(puzzles.map(puzzle => puzzle.snip)).size == 4
  for place in 0..4 {
    expect puzzles.count(puzzle => puzzle.choices[place].mistakes.is_empty()) >= 30
  }
}

test "a puzzle's code deals it again" (level: Level, seed: Size) {
  expect from_code(deal(level, seed).code()) == deal(level, seed)
}

expect from_code(each("", "drake", "drake-", "drake--1", "kitten-3", "drake-99999999999999999999"))
  is none

// A digest of what a level's first thousand links have to keep: the folds, the snip, the right
// letter, and this many of the wrong cards.
fn kept_by_links(level: Level, wrong_cards: Size) -> Text {
  var lines = ""
  for seed in 0..1000 {
    puzzle = deal(level, seed)
    cards = puzzle.choices.map(choice => letters(choice.folds))
    right = letters(puzzle.strip.folds)
    wrong = cards.filter(card => card != right)[..wrong_cards].join(" ")
    lines.add("{right} {puzzle.snip.skipped} {puzzle.snip.layers} {puzzle.answer()} {wrong}\n")
  }

  codec.hex(sha256.sha256(lines)[..8])
}

// These were taken before any card made two mistakes. If one changes, shared links have too.
test kept_by_links {
  :hatchling, 1 => "b9bcb628bf911a07"
  :whelp, 3     => "4058cd5685357f50"
  :drake, 2     => "182c36cf79b15801"
  :wyvern, 2    => "e8cd588688ad3886"
  :dragon, 2    => "c1310580fd350882"
}

fn cards(code: Str) -> Text {
  puzzle = from_code(code) else panic("that names no strip")
  shapes = puzzle.choices.map(choice => letters(choice.folds)).join(" ")
  "{shapes}, and {letters(puzzle.strip.folds)} is right"
}

test cards {
  "dragon-1" => "RRLRR LLRLL LLRLR RRLRL, and LLRLL is right"
  "drake-0"  => "RLRR RRLR RLRL RRLL, and RLRR is right"
  "dragon-2" => "LLLLR RLLLL RLLRL LLLRR, and RLLLL is right"
  "wyvern-2" => "LLRR RRRL RRLL LLLR, and LLLR is right"
  "whelp-3"  => "RRL LLL RLR RRR, and RRR is right"
}

test "the third wrong card stays as it was, if both mistakes would repeat another card" {
  // Reversing fold 3 and then swapping folds 3 and 4 makes B again.
  expect cards("drake-12") == "RRRL RRLL RRLR LLLR, and RRRL is right"

  // Reversing fold 5 and then the order makes RRLLR, which is C turned around.
  expect cards("dragon-35") == "RLLRR RLLRL LRLLR RLRRL, and RLLRL is right"
}

// A mistake, made on folds that are written like "LLR".
fn slip(folds: Str, mistake: Mistake) -> Text {
  opposite = folds.replace("L", "-").replace("R", "L").replace("-", "R")
  List
    .filled_by(folds.size, at => match mistake {
      :mirrored => opposite[at..at + 1]
      :reversed(fold) if at == fold => opposite[at..at + 1]
      :swapped(fold) if at == fold => folds[at + 1..at + 2]
      :swapped(fold) if at == fold + 1 => folds[at - 1..at]
      :backward => folds[folds.size - at - 1..folds.size - at]
      else => folds[at..at + 1]
    })
    .join("")
}

test "at the hard levels, the third wrong card makes both mistakes whenever that's a new shape" {
  level = each(Level.drake, Level.wyvern, Level.dragon)
  for seed in 0..1000 {
    puzzle = deal(level, seed)
    right = letters(puzzle.strip.folds)
    [first, second, third] = puzzle.choices.filter(choice => letters(choice.folds) != right)
      else panic("three cards are wrong")
    both = slip(slip(right, first.mistakes[0]), second.mistakes[0])

    // The first fold only turns a shape around.
    if [right, letters(first.folds), letters(second.folds)].any(card => card[1..] == both[1..]) {
      expect third.mistakes.size == 1 and letters(third.folds) == slip(right, third.mistakes[0])
    } else {
      expect third.mistakes == first.mistakes + second.mistakes and letters(third.folds) == both
    }
  }
}

fn corners_in_common(a: Choice, b: Choice) -> Int {
  (one, other) = (creases(a.folds), creases(b.folds))
  List.filled_by(one.size, corner => one[corner] == other[corner]).count(is_alike => is_alike)
}

// With one mistake on every wrong card, this won 38% to 50% of the time.
test "at the hard levels, the card that's most like the others is right about as often as chance" {
  level = each(Level.drake, Level.wyvern, Level.dragon)
  var wins = 0.0
  for seed in 0..1000 {
    puzzle = deal(level, seed)
    likeness =
      puzzle.choices.map(card => puzzle.choices.sum(other => corners_in_common(card, other)))
    own = likeness[puzzle.answer()]

    // A tie is settled by guessing.
    if likeness.max() == own { wins += 1.0 / F64(likeness.count(it => it == own)) }
  }

  expect 220.0 < wins < 280.0
}
