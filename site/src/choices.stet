// The shapes that a player chooses from. Each wrong one is what the strip would really open to, if
// it had been folded as someone might misremember.
import ./folding { Turn, creases, creases_tell_the_folds, most_folds, walked_backward }

pub type Mistake = reversed(fold: Size) | swapped(fold: Size) | backward | mirrored

// A shape, given by the folds that make it, and the mistakes that lead to those, in their order.
// The right answer is the one with no mistakes.
pub data Choice { folds: List<Turn>, mistakes: List<Mistake> }

// Whether a choice is just what its mistakes make of the real folds. A second mistake is made on
// the folds that the first one left.
pub spec fn comes_from(choice: Choice, real: [Turn]) -> Bool {
  choice.mistakes.all(mistake => mistake.fits(real.size)) and match choice.mistakes {
    [] => choice.folds == real
    [only] => choice.folds == misremembered(real, only)
    [first, second] => choice.folds == misremembered(misremembered(real, first), second)
    else => false
  }
}

// Whether the folds that a mistake names are on the strip.
pub fn Mistake.fits(self, fold_count: Size) -> Bool {
  match self {
    :reversed(fold) => fold < fold_count
    :swapped(fold) => fold < fold_count - 1
    :backward | :mirrored => true
  }
}

pub fn plausible_mistakes(fold_count: Size) -> List<Mistake> {
  claim every mistake: Mistake { result.has(mistake) == mistake.fits(fold_count) }

  var mistakes: List<Mistake> = [:mirrored, :backward]
  for fold in 0..fold_count {
    mistakes.push(:reversed(fold))
    if fold + 1 < fold_count { mistakes.push(:swapped(fold)) }
  }

  mistakes
}

// The folds as they're remembered by someone who makes this mistake.
pub fn misremembered(folds: [Turn], mistake: Mistake) -> List<Turn> {
  require mistake.fits(folds.size)
  claim never panics
  claim result.size == folds.size

  // Each mistake does what the verdict says of it, and changes no other fold.
  claim every i, turn in result {
    match mistake {
      :reversed(fold) => (turn != folds[i]) == (i == fold)
      :swapped(fold) if i == fold => turn == folds[i + 1]
      :swapped(fold) if i == fold + 1 => turn == folds[i - 1]
      :swapped(_) => turn == folds[i]
      :backward => turn == folds[folds.size - 1 - i]
      :mirrored => turn != folds[i]
    }
  }

  var wrong: List<Turn> = folds
  match mistake {
    :reversed(fold) => wrong[fold] = folds[fold].opposite()
    :swapped(fold) => wrong.swap(fold, fold + 1)
    :backward => wrong.reverse()
    :mirrored => wrong = folds.map(turn => turn.opposite())
  }

  wrong
}

// Whether one opened strip can be turned around on the table to lie on the other. Turning keeps
// every left and right, so the two match from the same end or from opposite ends.
pub fn is_same_shape(a: [Turn], b: [Turn]) -> Bool {
  claim result
    == (a.size == b.size and (a == b or every i, turn in a { turn != b[b.size - 1 - i] }))

  a == b or a == walked_backward(b)
}

// The first fold only decides which end of the shape has the pin. Every other fold changes it.
pub proof fn only_the_first_fold_turns_a_shape_around(a: [Turn], b: [Turn]) {
  require a.size == b.size and 1 <= a.size <= most_folds
  claim is_same_shape(creases(a), creases(b)) == (a[1..] == b[1..])

  creases_tell_the_folds(a[1..], b[1..])
}

// What these mistakes lead to, in order, without any shape that's merely the right answer or an
// earlier choice turned around.
pub fn wrong_choices(folds: [Turn], mistakes: [Mistake]) -> List<Choice> {
  require folds.size <= most_folds and mistakes.all(mistake => mistake.fits(folds.size))
  claim never panics except ["deep recursion"]
  claim every choice in result {
    choice.folds.size == folds.size and choice.mistakes.size == 1 and comes_from(choice, folds)
  }

  claim every choice in result { not is_same_shape(creases(choice.folds), creases(folds)) }
  claim every b in 0..result.size {
    every a in 0..b {
      not is_same_shape(creases(result[b].folds), creases(result[a].folds))
    }
  }

  // Nothing is discarded for any other reason.
  claim every mistake in mistakes {
    shape = creases(misremembered(folds, mistake))
    is_same_shape(shape, creases(folds))
      or any choice in result { is_same_shape(shape, creases(choice.folds)) }
  }

  // The lemmas below can only speak of shapes that are known to have been worked out.
  claim every choice in result { creases(choice.folds) returns _ }
  claim every mistake in mistakes {
    creases(folds) returns _ and creases(misremembered(folds, mistake)) returns _
  }

  var kept = List<Choice>()
  for mistake in mistakes {
    invariant every choice in kept { choice.folds.size == folds.size }

    wrong = misremembered(folds, mistake)
    shape = creases(wrong)
    if is_same_shape(shape, creases(folds)) { continue }
    if kept.any(other => is_same_shape(shape, creases(other.folds))) { continue }
    kept.push(Choice { folds: wrong, mistakes: [mistake] })
  }

  kept
}

// The choice that makes the first one's mistake and then the second's. There's none if that's
// merely one of those two or the right answer, turned around or not.
pub fn with_both_mistakes(folds: [Turn], first: Choice, second: Choice) -> Choice? {
  require folds.size <= most_folds
  proved require first.mistakes.size == 1 and comes_from(first, folds)
  proved require second.mistakes.size == 1 and comes_from(second, folds)
  claim (result is none) == both_make_nothing_new(folds, first, second)
  claim if result is some(both) {
    both.mistakes == first.mistakes + second.mistakes and comes_from(both, folds)
  }

  wrong = misremembered(first.folds, second.mistakes[0])
  shape = creases(wrong)
  if is_same_shape(shape, creases(folds)) { return none }
  if [first, second].any(other => is_same_shape(shape, creases(other.folds))) { return none }
  Choice { folds: wrong, mistakes: first.mistakes + second.mistakes }
}

pub spec fn both_make_nothing_new(real: [Turn], first: Choice, second: Choice) -> Bool {
  shape = creases(misremembered(misremembered(real, first.mistakes[0]), second.mistakes[0]))
  is_same_shape(shape, creases(real))
    or is_same_shape(shape, creases(first.folds))
    or is_same_shape(shape, creases(second.folds))
}

// In whatever order the plausible mistakes are tried, they leave enough shapes for a puzzle.
pub proof fn there_are_enough_wrong_choices(folds: [Turn], mistakes: [Mistake]) {
  require 2 <= folds.size <= most_folds
  require every mistake: Mistake { mistakes.has(mistake) == mistake.fits(folds.size) }
  claim if wrong_choices(folds, mistakes) returns wrong {
    if folds.size == 2 { wrong.size == 1 } else { wrong.size >= 3 }
  }

  if wrong_choices(folds, mistakes) returns wrong {
    prove every choice in wrong { choice.folds[1..] != folds[1..] } by {
      only_the_first_fold_turns_a_shape_around(choice.folds, folds)
    }

    is_offered(folds, mistakes, :reversed(1))
    if folds.size > 2 {
      // These three mistakes all differ in the second and third folds.
      is_offered(folds, mistakes, :reversed(2))
      is_offered(folds, mistakes, :mirrored)
    } else if wrong.size > 1 {
      only_the_first_fold_turns_a_shape_around(wrong[1].folds, wrong[0].folds)
    }
  }
}

proof fn is_offered(folds: [Turn], mistakes: [Mistake], mistake: Mistake) {
  require 1 <= folds.size <= most_folds and mistakes.has(mistake)
  require mistakes.all(it => it.fits(folds.size))
  claim if wrong_choices(folds, mistakes) returns wrong {
    later_folds = misremembered(folds, mistake)[1..]
    later_folds == folds[1..] or any choice in wrong { choice.folds[1..] == later_folds }
  }

  mistaken = misremembered(folds, mistake)
  only_the_first_fold_turns_a_shape_around(mistaken, folds)
}
