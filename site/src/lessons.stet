// The sentences that a working says once a fold has opened.
import ./folding { segment_count }
import ./reasons
import ./stages { Contradiction, Strip }
import ./words

// An answer has counts where a prediction has marks, and may put two notches on one segment.
pub fn what_was_missed(real: Strip, answer: Strip, found: Contradiction) -> Text {
  :notches(arm) = found.fault else return reasons.what_went_wrong(real, answer, found)
  seen = reasons.notches(real.stage(found.opened).notch_counts[arm])
  put = reasons.notches(answer.stage(found.opened).notch_counts[arm])
  shape = if found.opened == real.folds.size {
    "Your shape is right"
  } else {
    "The shape holds so far"
  }

  "{shape}, but the circled arm, arm {arm + 1}, has {seen}. You put {put} there."
}

pub fn how_it_opens(real: Strip, fold: Size) -> Text {
  (turn, half) = (real.folds[fold], segment_count(fold))
  first = if turn == :left { 1 } else { half + 1 }
  swing = match half {
    1 => "Layer {first}, on the {turn.name} of each arm, swings out"
    else => {
      layers = "{first} {if half == 2 { "and" } else { "to" }} {first + half - 1}"
      "Layers {layers}, on the {turn.name} of each arm, swing out in reverse order"
    }
  }

  "Fold {fold + 1} went {turn.name}, so the new corner turns {turn.name}. {swing}."
}

pub fn where_notches_are(real: Strip, opened: Size) -> Text {
  var arms = List<Text>()
  for arm, count in real.stage(opened).notch_counts {
    if count == 0 { continue }
    arms.push(
      "arm {arm + 1} has {if arms.is_empty() { reasons.notches(count) } else { "{count}" }}"
    )
  }

  "Now {words.listed(arms)}."
}
