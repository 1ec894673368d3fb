// What an unfolding shows about each of a prediction's marks.
import ./stages { Contradiction, Strip, arm_of }

// The marks that fold into the arm that's blamed, from the pin. This isn't given the real strip, so
// it can't tell which of them is wrong. At the last stage, the ring is round the segment itself.
pub fn suspects(guess: Strip, found: Contradiction) -> List<Size> {
  claim every segment: Size {
    result.has(segment)
      == (guess.notches.has(segment)
        and found.opened < guess.folds.size
        and found.fault == :notches(arm_of(segment, found.opened)))
  }

  :notches(arm) = found.fault else return []
  if found.opened >= guess.folds.size { return [] }
  guess.notches.filter(mark => arm_of(mark, found.opened) == arm).sorted()
}

// A segment that's `missed` has a notch and no mark.
pub table Grade | title: Str {
  right         | "Right"
  wrong         | "Wrong"
  missed        | "Missed"
}

pub fn graded(real: Strip, guess: Strip, grade: Grade) -> List<Size> {
  claim every segment: Size {
    (is_marked, is_notched) = (guess.notches.has(segment), real.notches.has(segment))
    result.has(segment) == match grade {
      :right => is_marked and is_notched
      :wrong => is_marked and not is_notched
      :missed => is_notched and not is_marked
    }
  }

  match grade {
    :right => guess.notches.filter(mark => real.notches.has(mark))
    :wrong => guess.notches.filter(mark => not real.notches.has(mark))
    :missed => real.notches.filter(notch => not guess.notches.has(notch))
  }
}
