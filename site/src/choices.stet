// The shapes that a player chooses from. Each wrong one is what the strip would really open to, if
// it had been folded as someone might misremember.
import ./folding { Turn, creases, most_folds, walked_backward }

pub type Mistake = reversed(fold: Size) | swapped(fold: Size) | backward | mirrored

// A shape, given by the folds that make it. The right answer is the one with no mistake.
pub data Choice { folds: List<Turn>, mistake: Mistake? }

pub fn plausible_mistakes(fold_count: Size) -> List<Mistake> {
  var mistakes: List<Mistake> = [:mirrored, :backward]
  for fold in 0..fold_count {
    mistakes.push(:reversed(fold))
    if fold + 1 < fold_count { mistakes.push(:swapped(fold)) }
  }

  mistakes
}

// The folds as they're remembered by someone who makes this mistake.
pub fn misremembered(folds: [Turn], mistake: Mistake) -> List<Turn> {
  claim result.size == folds.size

  var wrong: List<Turn> = folds
  match mistake {
    :reversed(fold) => wrong[fold] = folds[fold].opposite()
    :swapped(fold) => wrong.swap(fold, fold + 1)
    :backward => wrong.reverse()
    :mirrored => wrong = folds.map(turn => turn.opposite())
  }

  wrong
}

// Whether one opened strip can be turned around on the table to lie on the other. Turning keeps
// every left and right, so the two match from the same end or from opposite ends.
pub fn is_same_shape(a: [Turn], b: [Turn]) -> Bool { a == b or a == walked_backward(b) }

// What these mistakes lead to, in order, without any shape that's merely the right answer or an
// earlier choice turned around.
pub fn wrong_choices(folds: [Turn], mistakes: [Mistake]) -> List<Choice> {
  require folds.size <= most_folds
  claim every choice in result {
    choice.folds.size == folds.size
      and choice.mistake is some(mistake)
      and choice.folds == misremembered(folds, mistake)
  }

  claim every choice in result { not is_same_shape(creases(choice.folds), creases(folds)) }
  claim every b in 0..result.size {
    every a in 0..b {
      not is_same_shape(creases(result[b].folds), creases(result[a].folds))
    }
  }

  var kept = List<Choice>()
  for mistake in mistakes {
    wrong = misremembered(folds, mistake)
    shape = creases(wrong)
    if is_same_shape(shape, creases(folds)) { continue }
    if kept.any(other => is_same_shape(shape, creases(other.folds))) { continue }
    kept.push(Choice { folds: wrong, mistake })
  }

  kept
}
