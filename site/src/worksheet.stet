// All that the notebook may know until "Unfold it" is pressed: what's asked, and the prediction so
// far. It doesn't say which shape is right, or where the notches are.
import ./folding { Turn }
import ./round { Round }

pub data Worksheet {
  shapes: List<List<Turn>>,
  notch_count: Size,
  choice: Size?,
  marks: List<Size>,
  marks_left: Size,
  can_unfold: Bool,
}

pub fn worksheet_for(round: Round) -> Worksheet? {
  claim (result is none) == (round.phase != :predicting)

  if round.phase != :predicting { return none }
  Worksheet {
    shapes: round.puzzle.choices.map(choice => choice.folds),
    notch_count: round.puzzle.snip.layers,
    choice: round.choice,
    marks: round.marks,
    marks_left: round.marks_left(),
    can_unfold: round.can_unfold(),
  }
}

// The same prediction on the same cards has the same worksheet, whatever the answers are. That
// holds a field that's added later to the rule too.
pub proof fn keeps_the_answer_secret(one: Round, other: Round) {
  require one.phase == :predicting and other.phase == :predicting
  require one.puzzle.choices.map(it => it.folds) == other.puzzle.choices.map(it => it.folds)
  require one.puzzle.snip.layers == other.puzzle.snip.layers
  require one.choice == other.choice and one.marks == other.marks
  claim worksheet_for(one) == worksheet_for(other)
}
