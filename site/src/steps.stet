// The steps that a strip goes through: each fold, the snip, and then each fold opening again.
// Time is counted in ticks from the start of the first fold.
import ./folding { FoldCount }

pub const ticks_per_step = 1000

// Folds are counted from 0 in the order they're made, so `open` steps count down.
pub type Step = fold(Size) | snip | open(Size)

pub fn all_steps(fold_count: FoldCount) -> List<Step> {
  claim result.size == 2 * fold_count + 1 and result[fold_count] == :snip
  claim every fold in 0..fold_count {
    result[fold] == :fold(fold) and result[2 * fold_count - fold] == :open(fold)
  }

  folding = List.filled_by(fold_count, fold => Step.fold(fold))
  opening = List.filled_by(fold_count, fold => Step.open(fold)).reversed()
  folding + [Step.snip] + opening
}

// The time at which the strip has been snipped, and has had this many folds opened.
pub fn opened_at(fold_count: FoldCount, opened: FoldCount) -> Size {
  (fold_count + 1 + opened) * ticks_per_step
}

// A step that's under way, or has just ended. `progress` goes from 0 to 1.
pub data Instant { index: Size, step: Step, progress: F64 }

pub fn instant_at(fold_count: FoldCount, clock: Int) -> Instant {
  require 0 <= clock <= opened_at(fold_count, fold_count)
  claim never panics

  // Up to the time for a stage, only the folds that it opens have begun to. At that time, the step
  // is the one that makes it.
  claim every opened in 0..=fold_count {
    if clock <= opened_at(fold_count, opened) and result.step is :open(fold) {
      fold_count - opened <= fold < fold_count
    }
  }

  claim every opened in 0..=fold_count {
    if clock == opened_at(fold_count, opened) {
      result.step == if opened == 0 { :snip } else { :open(fold_count - opened) }
    }
  }

  index = max(clock - 1, 0) / ticks_per_step
  progress = F64(clock - index * ticks_per_step) / F64(ticks_per_step)
  Instant { index, step: all_steps(fold_count)[index], progress }
}

expect all_steps(2) == [:fold(0), :fold(1), :snip, :open(1), :open(0)]
expect instant_at(2, 0) == Instant { index: 0, step: :fold(0), progress: 0.0 }
expect instant_at(2, 1250) == Instant { index: 1, step: :fold(1), progress: 0.25 }
expect instant_at(2, opened_at(2, 0)) == Instant { index: 2, step: :snip, progress: 1.0 }
expect instant_at(2, opened_at(2, 2)) == Instant { index: 4, step: :open(0), progress: 1.0 }
