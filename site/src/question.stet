// All that the notebook may know while it asks about a fold: the arms that are out, and the answer
// so far. It doesn't say how any closed fold went.
import ./folding { FoldCount, Turn, segment_count }
import ./layers { Place, clipped_places }
import ./round { Round }

pub data Question {
  fold: FoldCount,
  open_folds: List<Turn>,
  clipped: List<Place>,
  turn: Turn?,
  notches: List<Size>,
}

pub fn question_for(round: Round) -> Question? {
  claim (result is not none) == (round.phase is :working(working) and working.status == :asking)

  :working(working) = round.phase else return none
  if working.status != :asking { return none }
  Question {
    fold: working.fold(),
    open_folds: working.open_folds(),
    clipped: clipped_places(round.puzzle.snip, round.puzzle.fold_count(), working.open_folds()),
    turn: working.turn,
    notches: working.notches,
  }
}

pub fn Question.layers_per_arm(self) -> Size { 2 * segment_count(@fold) }
pub fn Question.notches_in(self, arm: Size) -> Size { @notches.count(it => it == arm) }

pub fn Question.clipped_in(self, arm: Size) -> List<Size> {
  @clipped.filter(place => place.arm == arm).map(place => place.layer)
}

// Strips that have opened alike so far have the same question, however their closed folds went.
pub proof fn keeps_closed_folds_secret(one: Round, other: Round) {
  require one.puzzle.snip == other.puzzle.snip
  require one.puzzle.fold_count() == other.puzzle.fold_count()
  require one.phase is :working(a)
    and other.phase is :working(b)
    and a.status == b.status
    and a.open_folds() == b.open_folds()
    and a.turn == b.turn
    and a.notches == b.notches
  claim question_for(one) == question_for(other)
}
