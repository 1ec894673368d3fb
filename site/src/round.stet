// One puzzle as it's played: the prediction, and how far the strip has been allowed to move.
import ./folding { FoldCount, segment_count }
import ./puzzle { Puzzle }
import ./stages { Contradiction, Strip, first_contradiction }
import ./steps { opened_at, ticks_per_step }

// A prediction is `judged` when the unfolding has stopped, and `revealed` if it was wrong and the
// player has asked to see the rest.
pub type Phase = predicting | unfolding | judged | revealed

pub type Round {
  pub readonly puzzle: Puzzle,
  pub readonly phase: Phase = :predicting,
  pub readonly choice: Size? = none,
  pub readonly marks: List<Size> = [],
  pub readonly is_first_try: Bool = true,
  pub readonly contradiction: Contradiction? = none,

  // The strip is drawn as it is at `clock`, which runs until it reaches `goal`.
  pub readonly clock: Int = 0,
  goal: Int = 0,
}
  claim if @choice is some(choice) { choice < @puzzle.choices.size }
  claim @marks.all(mark => mark < segment_count(@puzzle.fold_count()))
  claim @marks.size <= @puzzle.snip.layers
  claim 0 <= @clock <= @goal <= opened_at(@puzzle.fold_count(), @puzzle.fold_count())
  // Nothing opens before there's a whole prediction, and what's judged is that prediction.
  claim if @phase == :predicting {
    @goal <= opened_at(@puzzle.fold_count(), 0)
  } else {
    @marks.size == @puzzle.snip.layers
      and @choice is some(choice)
      and @contradiction == first_contradiction(@puzzle.strip, predicted(@puzzle, choice, @marks))
  }
  // The unfolding heads for the first contradiction, and only passes it when it's asked to.
  claim if @phase == :unfolding { @goal == stop_for(@puzzle, @contradiction) }
  claim if @phase == :judged { @goal <= stop_for(@puzzle, @contradiction) }

fn predicted(puzzle: Puzzle, choice: Size, marks: [Size]) -> Strip {
  Strip { folds: puzzle.choices[choice].folds, notches: marks }
}

fn stop_for(puzzle: Puzzle, contradiction: Contradiction?) -> Int {
  opened_at(puzzle.fold_count(), contradiction?.opened else puzzle.fold_count())
}

// A round begins by playing the folds and the snip.
pub fn Round.new(take puzzle: Puzzle) -> Round {
  Round { goal: opened_at(puzzle.fold_count(), 0), puzzle }
}

pub fn Round.prediction(self) -> Strip? { predicted(@puzzle, try @choice, @marks) }
pub fn Round.marks_left(self) -> Size { @puzzle.snip.layers - @marks.size }
pub fn Round.is_moving(self) -> Bool { @clock < @goal }
pub fn Round.is_solved(self) -> Bool { @phase == :judged and @contradiction is none }

pub fn Round.can_unfold(self) -> Bool {
  @phase == :predicting and @choice is not none and @marks_left() == 0
}

// How many folds have finished opening.
pub fn Round.opened(self) -> FoldCount {
  max(@clock - opened_at(@puzzle.fold_count(), 0), 0) / ticks_per_step
}

pub fn Round.is_at_stop(self) -> Bool { @clock == stop_for(@puzzle, @contradiction) }

// The latest time that the player may see.
pub fn Round.limit(self) -> Int {
  match @phase {
    :predicting => opened_at(@puzzle.fold_count(), 0)
    :unfolding | :judged => stop_for(@puzzle, @contradiction)
    :revealed => stop_for(@puzzle, none)
  }
}

// The marks stay on the same segments, so a wrong shape can be mended by itself.
pub fn Round.choose(edit self, choice: Size) {
  if @phase == :predicting and choice < @puzzle.choices.size { @choice = choice }
}

// Once all the marks are down, another press moves the oldest.
pub fn Round.toggle_mark(edit self, segment: Size) {
  if @phase != :predicting or segment >= segment_count(@puzzle.fold_count()) { return }
  if @marks.find(segment) is some(at) {
    _ = @marks.remove(at)
    return
  }

  if @marks.size == @puzzle.snip.layers { _ = @marks.remove(0) }
  @marks.push(segment)
}

pub fn Round.unfold(edit self) {
  if not @can_unfold() { return }
  guess = @prediction() else return
  @contradiction = first_contradiction(@puzzle.strip, guess)
  @clock = opened_at(@puzzle.fold_count(), 0)
  @goal = stop_for(@puzzle, @contradiction)
  @phase = :unfolding
}

pub fn Round.advance(edit self, ticks: Size) {
  // There's no verdict until the strip has got all the way to its stop.
  claim if old @phase == :unfolding { (@phase != :unfolding) == @is_at_stop() }

  @clock = min(@clock + ticks, @goal)
  if @phase == :unfolding and @clock == @goal { @phase = :judged }
}

// Plays as much of the time between `from` and `to` as the player may see. An unfolding can't be
// interrupted.
pub fn Round.play(edit self, from: Size, to: Size) {
  if @phase == :unfolding { return }
  goal = min(to, @limit())
  @clock = min(from, goal)
  @goal = goal
}

pub fn Round.show_answer(edit self) {
  if @phase != :judged or @is_solved() { return }
  @phase = :revealed
  @goal = stop_for(@puzzle, none)
}

pub fn Round.retry(edit self) {
  if @phase != :judged or @is_solved() { return }
  @phase = :predicting
  @is_first_try = false
  @contradiction = none
  @goal = opened_at(@puzzle.fold_count(), 0)
  @clock = @goal
}
