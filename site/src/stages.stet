// The stages of unfolding, and where they first disagree with a prediction.
//
// The last fold opens first. With `opened` folds open, the strip is a zigzag of arms, and each arm
// is a bundle of layers that are still folded together.
import ./folding {
  FoldCount, Turn, creases, last_folds_make_the_first_creases, most_folds, segment_count,
}

// The real strip, or the one that a player predicts. `notches` lists the segments that have one.
pub data Strip { folds: List<Turn>, notches: List<Size> }
  where folds.size <= most_folds and notches.all(segment => segment < segment_count(folds.size))

// What can be seen at a stage: the turn after each arm, and how many notches each arm has.
pub data Stage { turns: List<Turn>, notch_counts: List<Size> }

// The arm that a segment is in. The strip runs out along the arms and back again, over and over.
pub fn arm_of(segment: Size, opened: FoldCount) -> Size {
  claim result < segment_count(opened)
  claim if segment < segment_count(opened) { result == segment }

  arms = segment_count(opened)
  along = segment % (2 * arms)
  if along < arms { along } else { 2 * arms - 1 - along }
}

pub fn Strip.stage(self, opened: FoldCount) -> Stage {
  require opened <= @folds.size
  claim result.turns.size + 1 == segment_count(opened)
  claim result.notch_counts.size == segment_count(opened)

  // The arms that are out have the turns that they'll keep, and the notches that they'll open to.
  claim if creases(@folds) returns shape { result.turns == shape[..result.turns.size] }
  claim every arm, count in result.notch_counts { count == @notches_folded_into(arm, opened) }

  // The closed packet is one arm, which has every notch.
  claim if opened == 0 { result.notch_counts[0] == @notches.size }

  // At the last stage, there's nothing left to hide.
  claim if opened == @folds.size {
    result.turns == creases(@folds) and every segment in 0..result.notch_counts.size {
      (result.notch_counts[segment] > 0) == @notches.has(segment)
    }
  }

  turns = creases(@folds[@folds.size - opened..])
  proof last_folds_make_the_first_creases(@folds, opened)
  prove every arm in 0..segment_count(opened) {
    @notches_in(arm, opened) == @notches_folded_into(arm, opened)
  } by {
    counts_match_folding_back(self, arm, opened)
  }

  Stage {
    turns,
    notch_counts: List.filled_by(segment_count(opened), arm => @notches_in(arm, opened)),
  }
}

fn Strip.notches_in(self, arm: Size, opened: FoldCount) -> Size {
  @notches.count(segment => arm_of(segment, opened) == arm)
}

// The notches on an arm, found as hands would find them: start from the opened strip, and close a
// fold at a time. Each lays the far half of the arms backward on the near half.
pub spec fn Strip.notches_folded_into(self, arm: Int, opened: FoldCount) -> Int {
  decreases most_folds - opened

  if opened >= @folds.size { return @notches.count(segment => segment == arm) }
  partner = 2 * segment_count(opened) - 1 - arm
  @notches_folded_into(arm, opened + 1) + @notches_folded_into(partner, opened + 1)
}

proof fn counts_match_folding_back(strip: Strip, arm: Size, opened: FoldCount) {
  require opened <= strip.folds.size and arm < segment_count(opened)
  claim strip.notches_in(arm, opened) == strip.notches_folded_into(arm, opened)
  decreases most_folds - opened

  if opened < strip.folds.size {
    partner = 2 * segment_count(opened) - 1 - arm
    counts_match_folding_back(strip, arm, opened + 1)
    counts_match_folding_back(strip, partner, opened + 1)
    two_arms_close_into_one(strip.notches, arm, opened)
  }
}

proof fn two_arms_close_into_one(segments: [Size], arm: Size, opened: FoldCount) {
  require opened < most_folds and arm < segment_count(opened)
  claim segments.count(it => arm_of(it, opened) == arm)
    == segments.count(it => arm_of(it, opened + 1) == arm)
      + segments.count(it => arm_of(it, opened + 1) == 2 * segment_count(opened) - 1 - arm)

  if segments.size > 0 { two_arms_close_into_one(segments[1..], arm, opened) }
}

pub type Fault = turn(crease: Size) | notches(arm: Size)
pub data Contradiction { opened: FoldCount, fault: Fault }

// A wrong turn comes first, since notches mean little on the wrong shape.
pub fn fault_between(real: Stage, guess: Stage) -> Fault? {
  require real.turns.size == guess.turns.size
  require real.notch_counts.size == guess.notch_counts.size
  claim (result is none) == (real == guess)
  claim if result is some(:turn(at)) { at < real.turns.size and real.turns[at] != guess.turns[at] }
  claim if result is some(:notches(at)) {
    at < real.notch_counts.size and real.notch_counts[at] != guess.notch_counts[at]
  }

  claim if result is some(:notches(_)) { real.turns == guess.turns }
  claim if result is some(:notches(at)) {
    every arm in 0..at { real.notch_counts[arm] == guess.notch_counts[arm] }
  }

  for crease, turn in real.turns {
    if turn != guess.turns[crease] { return :turn(crease) }
  }

  for arm, count in real.notch_counts {
    if count != guess.notch_counts[arm] { return :notches(arm) }
  }

  none
}

// The stage at which unfolding has to stop, or none if the prediction holds to the end.
pub fn first_contradiction(real: Strip, guess: Strip) -> Contradiction? {
  require real.folds.size == guess.folds.size
  claim if result is some(found) {
    found.opened <= real.folds.size and real.stage(found.opened) != guess.stage(found.opened)
  }

  claim every opened in 0..=real.folds.size {
    is_earlier = if result is some(found) { opened < found.opened } else { true }
    if is_earlier { real.stage(opened) == guess.stage(opened) }
  }

  // A corner that's circled is out already, and really turns the other way in the prediction.
  claim if result is some(found) and found.fault is :turn(crease) {
    crease + 1 < segment_count(found.opened)
      and if creases(real.folds) returns shape and creases(guess.folds) returns guessed_shape {
        shape[crease] != guessed_shape[crease]
      }
  }

  // So is an arm, and it really has a different number of notches. It's only blamed while the shape
  // holds, since the verdict then says that it does.
  claim if result is some(found) and found.fault is :notches(arm) {
    opened = found.opened
    arm < segment_count(opened)
      and real.notches_folded_into(arm, opened) != guess.notches_folded_into(arm, opened)
      and real.stage(opened).turns == guess.stage(opened).turns
  }

  // With a mark for each notch, at least one fold gets to open.
  claim if result is some(found) and guess.notches.size == real.notches.size { found.opened >= 1 }

  // A right prediction is never stopped, in whatever order its notches were marked.
  claim if guess.folds == real.folds and is_permutation(guess.notches, real.notches) {
    result is none
  }

  // A wrong prediction never gets through.
  claim if result is none {
    creases(guess.folds) == creases(real.folds)
      and every segment: Size { guess.notches.has(segment) == real.notches.has(segment) }
  }

  for opened in 0..=real.folds.size {
    if fault_between(real.stage(opened), guess.stage(opened)) is some(fault) {
      return Contradiction { opened, fault }
    }
  }

  none
}
