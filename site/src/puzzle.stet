// Dealing a puzzle. A level and a seed always give the same one, so a link can name it.
import random { Rng }
import ./choices {
  Choice, both_make_nothing_new, comes_from, is_same_shape, plausible_mistakes,
  there_are_enough_wrong_choices, with_both_mistakes, wrong_choices,
}
import ./folding { FoldCount, Snip, Turn, creases, most_folds, notches, segment_count }
import ./stages { Strip }
import ./steps

// At a level that `cuts_inside`, the scissors miss the packet's outer layers. At one that
// `combines_mistakes`, a card makes two, since if every wrong card is one slip from the right one,
// that's the card that's most like the rest.
pub table Level | title: Str | folds: FoldCount | most_layers: Size | cuts_inside: Bool
    | combines_mistakes: Bool {
  hatchling | "Hatchling" | 2 | 2 | false | false
  whelp     | "Whelp"     | 3 | 3 | false | false
  drake     | "Drake"     | 4 | 3 | false | true
  wyvern    | "Wyvern"    | 4 | 3 | true  | true
  dragon    | "Dragon"    | 5 | 4 | true  | true
}

const most_choices = 4

pub type Puzzle {
  pub readonly level: Level,
  pub readonly seed: Size,
  pub readonly strip: Strip,
  pub readonly snip: Snip,
  pub readonly choices: List<Choice>,
}
  // The strip has just the notches that the snip makes, and there's at least one.
  claim @snip.layers >= 1 and @snip.skipped + @snip.layers <= segment_count(@strip.folds.size)
  claim @strip.notches == notches(@strip.folds, @snip)
  // The snip misses some layers, and each one that it clips has a notch on a segment of its own.
  claim @strip.notches.size == @snip.layers and @snip.layers < segment_count(@strip.folds.size)
  claim every b in 0..@strip.notches.size {
    every a in 0..b { @strip.notches[a] != @strip.notches[b] }
  }
  // There's a real choice to make. Two folds can only make two shapes.
  claim @strip.folds.size == @level.folds
  claim @choices.size == if @level.folds == 2 { 2 } else { 4 }
  // One choice is the right answer, and no other is that answer turned around.
  claim @choices.count(choice => choice.mistakes.is_empty()) == 1
  claim every choice in @choices {
    choice.folds.size == @strip.folds.size
      and if choice.mistakes.is_empty() {
        choice.folds == @strip.folds
      } else {
        not is_same_shape(creases(choice.folds), creases(@strip.folds))
      }
  }
  // Each wrong choice is just what its mistakes make, as the verdict will say.
  claim every choice in @choices { comes_from(choice, @strip.folds) }
  claim has_its_levels_mistakes(@level, @strip.folds, @choices.filter(is_wrong))
  // No two choices are one shape turned around.
  claim are_different_shapes(@choices)

spec fn are_different_shapes(choices: [Choice]) -> Bool {
  every a, one in choices {
    every b, other in choices {
      a == b or not is_same_shape(creases(one.folds), creases(other.folds))
    }
  }
}

fn is_wrong(choice: Choice) -> Bool { not choice.mistakes.is_empty() }

// Each wrong card makes one mistake, but at the hard levels the third makes the first's and then
// the second's, unless that shape is on another card already.
spec fn has_its_levels_mistakes(level: Level, real: [Turn], wrong: [Choice]) -> Bool {
  is_hard = level != :hatchling and level != :whelp
  every place, choice in wrong {
    if is_hard and place == 2 and not both_make_nothing_new(real, wrong[0], wrong[1]) {
      choice.mistakes == wrong[0].mistakes + wrong[1].mistakes
    } else {
      choice.mistakes.size == 1
    }
  }
}

pub fn deal(level: Level, seed: Size) -> Puzzle {
  claim never panics except ["deep recursion"]
  claim result.level == level and result.seed == seed

  var rng = random.stream(seed, Int(level))
  folds = List.filled_by(level.folds, _ => if rng.chance(0.5) { Turn.left } else { Turn.right })
  snip = deal_snip(level, edit rng)
  choices = deal_choices(level, folds, edit rng)
  Puzzle { level, seed, strip: Strip { folds, notches: notches(folds, snip) }, snip, choices }
}

fn deal_snip(level: Level, edit rng: Rng) -> Snip {
  layers = level.most_layers - rng.below(2)
  spare = segment_count(level.folds) - layers
  skipped = if level.cuts_inside { 1 + rng.below(spare - 1) } else { spare * rng.below(2) }
  Snip { skipped, layers }
}

fn deal_choices(level: Level, folds: [Turn], edit rng: Rng) -> List<Choice> {
  proved require folds.size == level.folds
  claim has_its_levels_mistakes(level, folds, result.filter(is_wrong))
  claim every choice in result {
    choice.folds.size == folds.size and comes_from(choice, folds)
  }

  claim are_different_shapes(result)

  var choices = deal_wrong_choices(level, folds, edit rng)
  spec wrong = choices
  choices.insert(rng.below(choices.size + 1), Choice { folds, mistakes: [] })
  prove choices.filter(is_wrong) == wrong
  choices
}

fn deal_wrong_choices(level: Level, folds: [Turn], edit rng: Rng) -> List<Choice> {
  proved require folds.size == level.folds and 2 <= folds.size <= most_folds
  claim never panics except ["deep recursion"]
  claim result.size == if folds.size == 2 { 1 } else { 3 }
  claim has_its_levels_mistakes(level, folds, result)
  claim are_different_shapes(result)
  claim every choice in result {
    is_wrong(choice)
      and choice.folds.size == folds.size
      and comes_from(choice, folds)
      and not is_same_shape(creases(choice.folds), creases(folds))
      and not is_same_shape(creases(folds), creases(choice.folds))
  }

  var mistakes = plausible_mistakes(folds.size)
  rng.shuffle(edit mistakes)
  proof there_are_enough_wrong_choices(folds, mistakes)
  var choices = wrong_choices(folds, mistakes)
  choices.truncate(most_choices - 1)

  // This draws no random number, so a link keeps its right letter.
  if level.combines_mistakes and with_both_mistakes(folds, choices[0], choices[1]) is some(both) {
    choices[2] = both
  }

  choices
}

pub fn Puzzle.fold_count(self) -> FoldCount { @strip.folds.size }

// The time at which its strip has been snipped, and has had this many folds opened.
pub fn Puzzle.opened_at(self, opened: FoldCount) -> Size {
  claim result == steps.opened_at(@level.folds, opened)

  steps.opened_at(@fold_count(), opened)
}

// The right answer's place among the choices.
pub fn Puzzle.answer(self) -> Size {
  claim result < @choices.size
  claim every place, choice in @choices { (choice.folds == @strip.folds) == (place == result) }

  @choices.find_where(choice => choice.mistakes.is_empty()) else panic("one choice is right")
}

// The puzzle's name in a link, such as "drake-4071".
pub fn Puzzle.code(self) -> Text { "{@level.name}-{@seed}" }

pub fn from_code(code: Str) -> Puzzle? {
  (name, some(digits)) = code.cut('-') else return none
  deal(try Level.from_name(name), try Size.of(try digits.to_int()))
}
