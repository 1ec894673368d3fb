// The stages of unfolding, and where they first disagree with a prediction.
//
// The last fold opens first. With `opened` folds open, the strip is a zigzag of arms, and each arm
// is a bundle of layers that are still folded together.
import ./folding { FoldCount, Turn, creases, most_folds, segment_count }

// The real strip, or the one that a player predicts. `notches` lists the segments that have one.
pub data Strip { folds: List<Turn>, notches: List<Size> }
  where folds.size <= most_folds and notches.all(segment => segment < segment_count(folds.size))

// What can be seen at a stage: the turn after each arm, and how many notches each arm has.
pub data Stage { turns: List<Turn>, notch_counts: List<Size> }

// The arm that a segment is in. The strip runs out along the arms and back again, over and over.
pub fn arm_of(segment: Size, opened: FoldCount) -> Size {
  claim result < segment_count(opened)
  claim if segment < segment_count(opened) { result == segment }

  arms = segment_count(opened)
  along = segment % (2 * arms)
  if along < arms { along } else { 2 * arms - 1 - along }
}

pub fn Strip.stage(self, opened: FoldCount) -> Stage {
  require opened <= @folds.size
  claim result.turns.size + 1 == segment_count(opened)
  claim result.notch_counts.size == segment_count(opened)

  // At the last stage, there's nothing left to hide.
  claim if opened == @folds.size {
    result.turns == creases(@folds) and every segment in 0..result.notch_counts.size {
      (result.notch_counts[segment] > 0) == @notches.has(segment)
    }
  }

  Stage {
    turns: creases(@folds[@folds.size - opened..]),
    notch_counts: List.filled_by(segment_count(opened), arm => @notches_in(arm, opened)),
  }
}

fn Strip.notches_in(self, arm: Size, opened: FoldCount) -> Size {
  @notches.count(segment => arm_of(segment, opened) == arm)
}

pub type Fault = turn(crease: Size) | notches(arm: Size)
pub data Contradiction { opened: FoldCount, fault: Fault }

// A wrong turn comes first, since notches mean little on the wrong shape.
fn fault_between(real: Stage, guess: Stage) -> Fault? {
  require real.turns.size == guess.turns.size
  require real.notch_counts.size == guess.notch_counts.size
  claim (result is none) == (real == guess)
  claim if result is some(:turn(at)) { real.turns[at] != guess.turns[at] }
  claim if result is some(:notches(at)) { real.notch_counts[at] != guess.notch_counts[at] }

  for crease, turn in real.turns {
    if turn != guess.turns[crease] { return :turn(crease) }
  }

  for arm, count in real.notch_counts {
    if count != guess.notch_counts[arm] { return :notches(arm) }
  }

  none
}

// The stage at which unfolding has to stop, or none if the prediction holds to the end.
pub fn first_contradiction(real: Strip, guess: Strip) -> Contradiction? {
  require real.folds.size == guess.folds.size
  claim if result is some(found) {
    found.opened <= real.folds.size and real.stage(found.opened) != guess.stage(found.opened)
  }

  claim every opened in 0..=real.folds.size {
    is_earlier = if result is some(found) { opened < found.opened } else { true }
    if is_earlier { real.stage(opened) == guess.stage(opened) }
  }

  // A right prediction is never stopped, in whatever order its notches were marked.
  claim if guess.folds == real.folds and is_permutation(guess.notches, real.notches) {
    result is none
  }

  // A wrong prediction never gets through.
  claim if result is none {
    creases(guess.folds) == creases(real.folds)
      and every segment: Size { guess.notches.has(segment) == real.notches.has(segment) }
  }

  for opened in 0..=real.folds.size {
    if fault_between(real.stage(opened), guess.stage(opened)) is some(fault) {
      return Contradiction { opened, fault }
    }
  }

  none
}
