// The sentences of a verdict: how the unfolding ended, and why.
import ./choices { Mistake, misremembered }
import ./folding { Turn, segment_count }
import ./marks { Grade, graded }
import ./stages { Contradiction, Strip }
import ./words { notches, numbered }

pub fn what_went_right(real: Strip) -> Text {
  segments = segment_count(real.folds.size)
  "{segments} segments and {notches(real.notches.size)}, all just where you said."
}

// The number, counted from 1, of the fold that had just opened.
pub fn stopping_fold(real: Strip, found: Contradiction) -> Int {
  real.folds.size - found.opened + 1
}

pub fn what_went_wrong(real: Strip, guess: Strip, found: Contradiction) -> Text {
  (seen, predicted) = (real.stage(found.opened), guess.stage(found.opened))
  match found.fault {
    :turn(crease) => {
      "Coming from the pin, the strip turns {seen.turns[crease].name} at the circled corner. "
        + "Your shape turns {predicted.turns[crease].name}."
    }
    :notches(arm) if found.opened == real.folds.size => {
      if seen.notch_counts[arm] > 0 {
        "{how_shape_fared(real, found)}, but the circled segment has a notch that you didn't mark."
      } else {
        "{how_shape_fared(real, found)}, but you marked the circled segment, and it has no notch."
      }
    }
    :notches(arm) => {
      "{how_shape_fared(real, found)}, but the circled arm has {notches(seen.notch_counts[arm])}. "
        + "Folded back up, your marks put {notches(predicted.notch_counts[arm])} there."
    }
  }
}

// This begins a sentence that blames the notches, in a verdict or in a working.
pub fn how_shape_fared(real: Strip, found: Contradiction) -> Text {
  if found.opened == real.folds.size { "Your shape is right" } else { "The shape holds so far" }
}

pub fn where_notches_land(real: Strip) -> Text {
  require not real.notches.is_empty()

  subject = if real.notches.size == 1 { "notch is" } else { "notches are" }
  "Counting from the pin, the {subject} in {numbered("segment", real.notches)}."
}

pub fn which_marks_fold_in(suspects: [Size]) -> Text {
  "{your_marks(suspects, "folds", "fold")} into that arm."
}

pub fn how_marks_fared(real: Strip, guess: Strip) -> Text {
  var sentences = List<Text>()
  for grade in Grade.all {
    segments = graded(real, guess, grade)
    if segments.is_empty() { continue }
    sentences.push(match grade {
      :right | :wrong => "{your_marks(segments, "is", "are")} {grade.name}."
      :missed => "You missed {numbered("segment", segments)}."
    })
  }

  sentences.join(" ")
}

fn your_marks(marks: [Size], verb_for_one: Str, verb_for_more: Str) -> Text {
  segments = numbered("segment", marks)
  if marks.size == 1 { return "Your mark on {segments} {verb_for_one}" }
  "Your marks on {segments} {verb_for_more}"
}

// This finishes a sentence such as "Shape B is what you'd get if".
pub fn supposition(real: [Turn], mistakes: [Mistake]) -> Text {
  var folds: List<Turn> = real, clauses = List<Text>()
  for mistake in mistakes {
    clauses.push(clause(folds, mistake))
    folds = misremembered(folds, mistake)
  }

  clauses.join(", and then ")
}

fn clause(folds: [Turn], mistake: Mistake) -> Text {
  match mistake {
    :reversed(fold) => "fold {fold + 1} had gone {folds[fold].opposite().name}"
    :swapped(fold) => "folds {fold + 1} and {fold + 2} had changed places"
    :backward => "the folds had been made in the opposite order"
    :mirrored => "every fold had gone the other way"
  }
}
