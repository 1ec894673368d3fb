// All that the notebook may know while it asks about a fold: the arms that are out, and the answer
// so far. It doesn't say how any closed fold went.
import ./folding { FoldCount, Turn, segment_count }
import ./layers { Place, clipped_places, layers_follow_the_strip }
import ./round { Round }
import ./stages { arm_of }

pub data Question {
  fold: FoldCount,
  open_folds: List<Turn>,
  clipped: List<Place>,
  turn: Turn?,
  notches: List<Size>,
}

pub fn question_for(round: Round) -> Question? {
  claim (result is not none) == (round.phase is :working(working) and working.status == :asking)

  // It starts from the real strip's stage, with each clipped layer in the arm that has its notch.
  claim if result is some(question) {
    (real, opened) = (round.puzzle.strip, question.open_folds.size)
    question.open_folds == real.folds[question.fold + 1..]
      and question.clipped.size == round.puzzle.snip.layers
      and question.notches.size == round.puzzle.snip.layers
      and every i, place in question.clipped { place.arm == arm_of(real.notches[i], opened) }
  }

  :working(working) = round.phase else return none
  if working.status != :asking { return none }
  puzzle = round.puzzle
  clipped = clipped_places(puzzle.snip, puzzle.fold_count(), working.open_folds())
  prove every i, place in clipped {
    place.arm == arm_of(puzzle.strip.notches[i], working.opened)
  } by {
    layers_follow_the_strip(puzzle.strip.folds, puzzle.snip.skipped + i, working.opened)
  }

  Question {
    fold: working.fold(),
    open_folds: working.open_folds(),
    clipped,
    turn: working.turn,
    notches: working.notches,
  }
}

pub fn Question.layers_per_arm(self) -> Size { 2 * segment_count(@fold) }
pub fn Question.notches_in(self, arm: Size) -> Size { @notches.count(it => it == arm) }

pub fn Question.clipped_in(self, arm: Size) -> List<Size> {
  @clipped.filter(place => place.arm == arm).map(place => place.layer)
}

// Strips that have opened alike so far have the same question, however their closed folds went.
pub proof fn keeps_closed_folds_secret(one: Round, other: Round) {
  require one.puzzle.snip == other.puzzle.snip
  require one.puzzle.fold_count() == other.puzzle.fold_count()
  require one.phase is :working(a)
    and other.phase is :working(b)
    and a.status == b.status
    and a.open_folds() == b.open_folds()
    and a.turn == b.turn
    and a.notches == b.notches
  claim question_for(one) == question_for(other)
}
