// One puzzle as it's played: the prediction, and how far the strip has been allowed to move.
import ./folding { FoldCount, Turn, segment_count }
import ./marks { suspects }
import ./puzzle { Puzzle }
import ./stages { Contradiction, Strip, first_contradiction }
import ./steps { Instant, instant_at, ticks_per_step }
import ./working { Working }

// A prediction is `judged` when the unfolding has stopped, and `revealed` if it was wrong and the
// player has asked to see the rest. While the strip is being worked out, the prediction is set
// aside.
pub type Phase = predicting | unfolding | judged | revealed | working(Working)

fn Phase.is_judging(self) -> Bool { self is :unfolding | :judged | :revealed }

pub type Round {
  pub readonly puzzle: Puzzle,
  pub readonly phase: Phase = :predicting,
  pub readonly choice: Size? = none,
  pub readonly marks: List<Size> = [],
  pub readonly is_first_try: Bool = true,
  pub readonly contradiction: Contradiction? = none,

  // The strip is drawn as it is at `clock`, which runs until it reaches `goal`.
  pub readonly clock: Int = 0,
  goal: Int = 0,
}
  // The prediction: its card and its segments are there, and it has no more marks than notches.
  claim if @choice is some(choice) { choice < @puzzle.choices.size }
  claim @marks.all(mark => mark < segment_count(@puzzle.fold_count()))
  claim @marks.size <= @puzzle.snip.layers
  // No segment is marked twice.
  claim every b in 0..@marks.size {
    every a in 0..b { @marks[a] != @marks[b] }
  }

  // The verdict: what's judged is a whole prediction, and is the one that was made.
  claim if @phase.is_judging() {
    @marks.size == @puzzle.snip.layers
      and @choice is some(choice)
      and @contradiction == first_contradiction(@puzzle.strip, predicted(@puzzle, choice, @marks))
  }
  // It passes just when it has the right shape, and its marks are on the notches.
  claim if @phase.is_judging() {
    (@contradiction is none) == is_right(@puzzle, @choice, @marks)
  }
  // There's no contradiction to show before a prediction is in, and no answer after a right one.
  claim if not @phase.is_judging() { @contradiction is none }
  claim if @phase == :revealed { @contradiction is not none }

  // The clock: it stays within the strip's steps, and nothing opens before there's a prediction.
  claim 0 <= @clock <= @goal <= @puzzle.opened_at(@puzzle.fold_count())
  claim if @phase == :predicting { @goal <= @puzzle.opened_at(0) }
  // The unfolding heads for the first contradiction, and only passes it when it's asked to.
  claim if @phase == :unfolding { @goal == stop_for(@puzzle, @contradiction) }
  claim if @phase == :judged { @goal <= stop_for(@puzzle, @contradiction) }
  // An unfolding always has further to go, and only the passing of time moves it.
  claim if @phase == :unfolding { @is_moving() }
  claim every method except [advance] {
    if old @phase == :unfolding { identical(self, old self) }
  }

  // The working: it's of this strip, is never a first try, and opens no fold that it hasn't
  // answered for.
  claim if @phase is :working(working) {
    reach = @puzzle.opened_at(working.answered())
    working.real == @puzzle.strip
      and not @is_first_try
      and @goal <= reach
      and if working.status == :opening { @goal == reach and @is_moving() }
  }
  // A fold that's opening can't be interrupted, and only asking to open one counts as answering it.
  claim every method except [advance] {
    if old @is_opening() { identical(self, old self) }
  }
  claim every method except [open_fold] {
    if old @phase is :working(was) and @phase is :working(now) { now.answered() == was.answered() }
  }

  // The moves: each goes by `may_follow`, and only asking for the answer shows it.
  claim every method { may_follow(old self, self) }
  claim every method except [show_answer] { (@phase == :revealed) == (old @phase == :revealed) }

// How a round may change in one move, whichever move that is.
spec fn may_follow(before: Round, after: Round) -> Bool {
  was_wrong = before.phase == :judged and before.contradiction is not none
  is_retry = was_wrong and after.phase == :predicting
  is_working = after.phase is :working(_)
  is_closed = after.clock == after.puzzle.opened_at(0)
  is_in_order = match (before.phase, after.phase) {
    (:predicting, :unfolding) => is_closed
    (:unfolding, :judged) => after.clock == stop_for(after.puzzle, after.contradiction)
    (:judged, :revealed) | (:judged, :predicting) => was_wrong
    (:working(was), :working(now)) => {
      was.answered() <= now.answered()
        and if now.status == :checked and was.status != :checked {
          was.status == :opening and after.clock == after.puzzle.opened_at(now.answered())
        }
    }
    (_, :working(now)) => {
      (before.phase == :predicting or was_wrong)
        and is_closed
        and now.opened == 0
        and now.is_fresh()
    }
    (:working(was), :predicting) => is_closed and not was.is_finished()
    else => after.phase == before.phase
  }

  is_in_order
    and after.puzzle == before.puzzle
    and after.is_first_try == (before.is_first_try and not is_retry and not is_working)
    and if before.phase != :predicting or after.phase != :predicting {
      after.choice == before.choice and after.marks == before.marks
    }
}

// What a player means by a right prediction, with no mention of stages.
pub spec fn is_right(puzzle: Puzzle, choice: Size?, marks: [Size]) -> Bool {
  choice is some(chosen)
    and chosen < puzzle.choices.size
    and puzzle.choices[chosen].mistakes.is_empty()
    and every segment: Size { marks.has(segment) == puzzle.strip.notches.has(segment) }
}

fn predicted(puzzle: Puzzle, choice: Size, marks: [Size]) -> Strip {
  Strip { folds: puzzle.choices[choice].folds, notches: marks }
}

fn stop_for(puzzle: Puzzle, contradiction: Contradiction?) -> Int {
  puzzle.opened_at(contradiction?.opened else puzzle.fold_count())
}

// A round begins by playing the folds and the snip.
pub fn Round.new(take puzzle: Puzzle) -> Round {
  claim result.phase == :predicting and result.is_first_try and result.puzzle == puzzle
  claim result.choice is none and result.marks.is_empty()

  Round { goal: puzzle.opened_at(0), puzzle }
}

pub fn Round.prediction(self) -> Strip? {
  claim (result is none) == (@choice is none)
  claim if result is some(guess) and @choice is some(choice) {
    guess.folds == @puzzle.choices[choice].folds and guess.notches == @marks
  }

  predicted(@puzzle, try @choice, @marks)
}

pub fn Round.marks_left(self) -> Size { @puzzle.snip.layers - @marks.size }
pub fn Round.is_moving(self) -> Bool { @clock < @goal }
pub fn Round.is_solved(self) -> Bool { @phase == :judged and @contradiction is none }

// Whether the unfolding has stopped at a wrong prediction, whose answer hasn't been asked for.
pub fn Round.is_stopped(self) -> Bool { @phase == :judged and @contradiction is not none }

pub fn Round.working(self) -> Working? {
  if @phase is :working(working) { working } else { none }
}

// Whether the strip is on its way to a verdict, which can't be interrupted.
pub fn Round.is_opening(self) -> Bool {
  @phase == :unfolding or (@phase is :working(working) and working.status == :opening)
}

pub fn Round.can_unfold(self) -> Bool {
  @phase == :predicting and @choice is not none and @marks_left() == 0
}

// How many folds have finished opening.
pub fn Round.opened(self) -> FoldCount {
  claim result <= @puzzle.fold_count() and @clock < @puzzle.opened_at(result) + ticks_per_step
  claim result == 0 or @puzzle.opened_at(result) <= @clock

  max(@clock - @puzzle.opened_at(0), 0) / ticks_per_step
}

// Whether "Show the answer" has opened the whole strip.
pub fn Round.is_answer_out(self) -> Bool {
  @phase == :revealed and @opened() == @puzzle.fold_count()
}

// The step that the strip is drawn in.
pub fn Round.instant(self) -> Instant {
  claim never panics

  // No fold is seen to open before there's a prediction, nor any past the one that contradicts it,
  // unless the answer has been asked for.
  claim if result.step is :open(fold) {
    @phase != :predicting
      and if @phase != :revealed and @contradiction is some(found) {
        @puzzle.fold_count() - fold <= found.opened
      }
  }

  // Nor is one that a working hasn't answered for.
  claim if result.step is :open(fold) and @phase is :working(working) {
    fold > working.fold() or (fold == working.fold() and working.status != :asking)
  }

  instant_at(@puzzle.fold_count(), @clock)
}

// Whether the paper is at the stage where its unfolding ends, be that right or wrong.
fn Round.is_at_stop(self) -> Bool { @clock == stop_for(@puzzle, @contradiction) }

// The contradiction to circle. That's only while the strip is at its stage, where the place is out.
pub fn Round.shown_contradiction(self) -> Contradiction? {
  spec blamed = if @phase is :working(working) { working.miss() } else { @contradiction }
  claim result
    == if blamed is some(found) and @clock == @puzzle.opened_at(found.opened) {
      blamed
    } else {
      none
    }

  if @phase is :working(working) and @clock == @limit() { return working.miss() }
  if @is_at_stop() { @contradiction } else { none }
}

// The marks to name and pick out, once an unfolding has stopped.
pub fn Round.suspects(self) -> List<Size> {
  claim if @phase != :judged { result.is_empty() }

  if @phase == :judged and @contradiction is some(found) and @prediction() is some(guess) {
    return suspects(guess, found)
  }

  []
}

// The latest time that the player may see.
pub fn Round.limit(self) -> Int {
  match @phase {
    :predicting => @puzzle.opened_at(0)
    :unfolding | :judged => stop_for(@puzzle, @contradiction)
    :revealed => stop_for(@puzzle, none)
    :working(working) => @puzzle.opened_at(working.answered())
  }
}

// The marks stay on the same segments, so a wrong shape can be mended by itself.
pub fn Round.choose(edit self, choice: Size) {
  claim if @phase == :predicting and choice < @puzzle.choices.size { @choice == choice }
  claim @marks == old @marks

  if @phase == :predicting and choice < @puzzle.choices.size { @choice = choice }
}

// Once all the marks are down, another press moves the oldest.
pub fn Round.toggle_mark(edit self, segment: Size) {
  claim never panics
  claim if @phase == :predicting and segment < segment_count(@puzzle.fold_count()) {
    @marks.has(segment) != (old @marks).has(segment)
  }

  claim @choice == old @choice

  // No other mark appears, and none is lost but the oldest, when there's no room for a new one.
  claim every mark in @marks { mark == segment or (old @marks).has(mark) }
  claim every age, mark in old @marks {
    makes_room = age == 0 and old @marks_left() == 0 and not (old @marks).has(segment)
    mark == segment or makes_room or @marks.has(mark)
  }

  if @phase != :predicting or segment >= segment_count(@puzzle.fold_count()) { return }
  if @marks.find(segment) is some(at) {
    _ = @marks.remove(at)
    return
  }

  if @marks.size == @puzzle.snip.layers { _ = @marks.remove(0) }
  @marks.push(segment)
}

pub fn Round.unfold(edit self) {
  claim never panics except ["deep recursion"]
  claim if old @phase == :predicting {
    (@phase == :unfolding) == (@choice is not none and @marks.size == @puzzle.snip.layers)
  }

  if not @can_unfold() { return }
  guess = @prediction() else return
  prove if is_right(@puzzle, @choice, @marks) {
    is_permutation(guess.notches, @puzzle.strip.notches)
  }

  @contradiction = first_contradiction(@puzzle.strip, guess)
  @clock = @puzzle.opened_at(0)
  @goal = stop_for(@puzzle, @contradiction)
  @phase = :unfolding
}

pub fn Round.advance(edit self, ticks: Size) {
  claim never panics

  // There's no verdict until the strip has got all the way to its stop.
  claim if old @phase == :unfolding { (@phase != :unfolding) == @is_at_stop() }
  claim @clock == min(old @clock + ticks, old @goal) and @goal == old @goal

  @clock = min(@clock + ticks, @goal)
  if @phase == :unfolding and @clock == @goal { @phase = :judged }
  if @clock == @goal and edit @phase is :working(working) { working.check() }
}

// Plays as much of the time between `from` and `to` as the player may see.
pub fn Round.play(edit self, from: Size, to: Size) {
  if @is_opening() { return }
  goal = min(to, @limit())
  @clock = min(from, goal)
  @goal = goal
}

// Puts the paper at rest, with this many folds open.
fn Round.rest_at(edit self, opened: FoldCount) {
  time = @puzzle.opened_at(opened)
  @play(time, time)
}

pub fn Round.show_answer(edit self) {
  claim if old @phase == :judged and @contradiction is not none {
    @phase == :revealed and @goal == @puzzle.opened_at(@puzzle.fold_count())
  } else {
    identical(self, old self)
  }

  if not @is_stopped() { return }
  @phase = :revealed
  @goal = stop_for(@puzzle, none)
}

pub fn Round.retry(edit self) {
  claim if old @phase == :judged and old @contradiction is not none {
    @phase == :predicting and not @is_first_try
  } else {
    identical(self, old self)
  }

  if not @is_stopped() { return }
  @rest_at(0)
  @phase = :predicting
  @is_first_try = false
  @contradiction = none
}

// A working can begin wherever a prediction can be made or tried again, and uses up the first try.
pub fn Round.work_it_out(edit self) {
  claim if old @phase == :predicting or (old @phase == :judged and old @contradiction is not none) {
    @phase is :working(_)
  } else {
    identical(self, old self)
  }

  if @phase != :predicting and not @is_stopped() { return }
  @rest_at(0)
  @phase = :working(Working(@puzzle.strip))
  @is_first_try = false
  @contradiction = none
}

pub fn Round.choose_turn(edit self, turn: Turn) {
  if edit @phase is :working(working) { working.choose_turn(turn) }
}

pub fn Round.move_notch(edit self, from: Size) {
  if edit @phase is :working(working) { working.move_notch(from) }
}

// Opens just the fold in question, wherever the slider had been left.
pub fn Round.open_fold(edit self) {
  claim if old @phase is :working(was) and was.status == :asking and was.turn is not none {
    @is_opening() and @clock == @puzzle.opened_at(was.opened) and @goal == @clock + ticks_per_step
  } else {
    identical(self, old self)
  }

  if edit @phase is :working(working) and working.status == :asking and working.turn is not none {
    working.open()
    @clock = @puzzle.opened_at(working.opened)
    @goal = @clock + ticks_per_step
  }
}

pub fn Round.go_on(edit self) {
  if edit @phase is :working(working) and working.status == :checked {
    working.go_on()
    @rest_at(working.answered())
  }
}

pub fn Round.back_to_predicting(edit self) {
  claim if old @phase is :working(was) and was.status != :opening and not was.is_finished() {
    @phase == :predicting
  } else {
    identical(self, old self)
  }

  :working(working) = @phase else return
  if working.status == :opening or working.is_finished() { return }
  @rest_at(0)
  @phase = :predicting
}
