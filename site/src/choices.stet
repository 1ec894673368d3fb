// The shapes that a player chooses from. Each wrong one is what the strip would really open to, if
// it had been folded as someone might misremember.
import ./folding { Turn, creases, most_folds, walked_backward }

pub type Mistake = reversed(fold: Size) | swapped(fold: Size) | backward | mirrored

// A shape, given by the folds that make it. The right answer is the one with no mistake.
pub data Choice { folds: List<Turn>, mistake: Mistake? }

// Whether the folds that a mistake names are on the strip.
pub fn Mistake.fits(self, fold_count: Size) -> Bool {
  match self {
    :reversed(fold) => fold < fold_count
    :swapped(fold) => fold < fold_count - 1
    :backward | :mirrored => true
  }
}

pub fn plausible_mistakes(fold_count: Size) -> List<Mistake> {
  claim every mistake: Mistake { result.has(mistake) == mistake.fits(fold_count) }

  var mistakes: List<Mistake> = [:mirrored, :backward]
  for fold in 0..fold_count {
    mistakes.push(:reversed(fold))
    if fold + 1 < fold_count { mistakes.push(:swapped(fold)) }
  }

  mistakes
}

// The folds as they're remembered by someone who makes this mistake.
pub fn misremembered(folds: [Turn], mistake: Mistake) -> List<Turn> {
  require mistake.fits(folds.size)
  claim never panics
  claim result.size == folds.size

  // Each mistake does what the verdict says of it, and changes no other fold.
  claim every i, turn in result {
    match mistake {
      :reversed(fold) => (turn != folds[i]) == (i == fold)
      :swapped(fold) if i == fold => turn == folds[i + 1]
      :swapped(fold) if i == fold + 1 => turn == folds[i - 1]
      :swapped(_) => turn == folds[i]
      :backward => turn == folds[folds.size - 1 - i]
      :mirrored => turn != folds[i]
    }
  }

  var wrong: List<Turn> = folds
  match mistake {
    :reversed(fold) => wrong[fold] = folds[fold].opposite()
    :swapped(fold) => wrong.swap(fold, fold + 1)
    :backward => wrong.reverse()
    :mirrored => wrong = folds.map(turn => turn.opposite())
  }

  wrong
}

// Whether one opened strip can be turned around on the table to lie on the other. Turning keeps
// every left and right, so the two match from the same end or from opposite ends.
pub fn is_same_shape(a: [Turn], b: [Turn]) -> Bool {
  claim result
    == (a.size == b.size and (a == b or every i, turn in a { turn != b[b.size - 1 - i] }))

  a == b or a == walked_backward(b)
}

// What these mistakes lead to, in order, without any shape that's merely the right answer or an
// earlier choice turned around.
pub fn wrong_choices(folds: [Turn], mistakes: [Mistake]) -> List<Choice> {
  require folds.size <= most_folds
  claim every choice in result {
    choice.folds.size == folds.size
      and choice.mistake is some(mistake)
      and mistake.fits(folds.size)
      and choice.folds == misremembered(folds, mistake)
  }

  claim every choice in result { not is_same_shape(creases(choice.folds), creases(folds)) }
  claim every b in 0..result.size {
    every a in 0..b {
      not is_same_shape(creases(result[b].folds), creases(result[a].folds))
    }
  }

  var kept = List<Choice>()
  for mistake in mistakes {
    wrong = misremembered(folds, mistake)
    shape = creases(wrong)
    if is_same_shape(shape, creases(folds)) { continue }
    if kept.any(other => is_same_shape(shape, creases(other.folds))) { continue }
    kept.push(Choice { folds: wrong, mistake })
  }

  kept
}
