// The sentences that a working says once a fold has opened.
import ./folding { segment_count }
import ./puzzle { Puzzle }
import ./reasons
import ./stages { Contradiction, Strip }
import ./words
import ./working { Working }

// An answer has counts where a prediction has marks, and may put two notches on one segment.
pub fn what_was_missed(real: Strip, answer: Strip, found: Contradiction) -> Text {
  :notches(arm) = found.fault else return reasons.what_went_wrong(real, answer, found)
  seen = words.notches(real.stage(found.opened).notch_counts[arm])
  put = words.notches(answer.stage(found.opened).notch_counts[arm])
  shape = reasons.how_shape_fared(real, found)
  "{shape}, but the circled arm, arm {arm + 1}, has {seen}. You put {put} there."
}

pub fn how_it_opens(real: Strip, fold: Size) -> Text {
  (turn, half) = (real.folds[fold], segment_count(fold))
  first = if turn == :left { 1 } else { half + 1 }
  swing = match half {
    1 => "Layer {first}, on the {turn.name} of each arm, swings out"
    else => {
      layers = "{first} {if half == 2 { "and" } else { "to" }} {first + half - 1}"
      "Layers {layers}, on the {turn.name} of each arm, swing out in reverse order"
    }
  }

  "Fold {fold + 1} went {turn.name}, so the new corner turns {turn.name}. {swing}."
}

pub fn where_notches_are(real: Strip, opened: Size) -> Text {
  var arms = List<Text>()
  for arm, count in real.stage(opened).notch_counts {
    if count == 0 { continue }
    arms.push("arm {arm + 1} has {if arms.is_empty() { words.notches(count) } else { "{count}" }}")
  }

  "Now {words.listed(arms)}."
}

pub fn how_many_were_right(working: Working) -> Text {
  "You got {working.right_count()} of {working.real.folds.size} right."
}

pub fn what_it_opens_to(puzzle: Puzzle) -> Text {
  notches = if puzzle.strip.notches.size == 1 { "a notch" } else { "notches" }
  segments = words.numbered("segment", puzzle.strip.notches)
  "It opens to shape {words.letter(puzzle.answer())}, with {notches} in {segments}."
}
