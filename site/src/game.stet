// The round that's being played, the player's progress, and the moves that change them.
import storage
import ./address
import ./focus
import ./folding { Turn }
import ./progress { Progress }
import ./puzzle { Level, Puzzle }
import ./question { question_for }
import ./round { Round }
import ./way_back { WayBack }
import ./worksheet { worksheet_for }

live saved = storage.slot("progress", Progress())
pub live is_score_unreadable = @saved.is_unreadable

pub var round = Round(address.linked_puzzle() else random_puzzle(@saved.value.level))
pub live worksheet = worksheet_for(@round)
pub live question = question_for(@round)
pub live is_working = @round.phase is :working(_)

var way_back = WayBack()
pub live can_go_back = @way_back.is_offered()

pub live shown_contradiction = @round.shown_contradiction()
pub live suspects = @round.suspects()

// A result is saved as soon as it's settled, but the score on show mustn't give it away.
var progress_before_unfolding = Progress()

pub live progress = if @round.phase == :unfolding {
  @progress_before_unfolding
} else {
  @saved.value
}

// Whether the prediction that was unfolded last counted toward the score.
pub live was_scored =
  @round.is_first_try and not @progress_before_unfolding.has_tried(@round.puzzle)

pub live could_score = @round.is_first_try and not @saved.value.has_tried(@round.puzzle)

fn random_puzzle(level: Level) -> Puzzle {
  @saved.value.deal_untried(level, Random.below(1_000_000))
}

// An easy level has few strips, so this takes care not to deal the same one twice running.
pub fn start(level: Level) {
  claim never uses record_result

  var next = random_puzzle(level)
  while next.strip == @round.puzzle.strip { next = random_puzzle(level) }
  @way_back.leave(@round)
  @round = Round(next)
  remember_level(level)
  address.forget_link()
}

pub fn go_back() {
  claim never uses record_result

  @round = @way_back.go_back() else return
  remember_level(@round.puzzle.level)
  focus.look_at_mat()
}

fn remember_level(level: Level) { @saved.change(it => it.move_to(level)) }

pub fn next_strip(level: Level) {
  start(level)
  focus.look_at_mat()
}

pub fn unfold() {
  if not @round.can_unfold() { return }
  @progress_before_unfolding = @saved.value
  @round.unfold()
  record_result()
  focus.look_at_mat()
}

fn record_result() {
  played = copy @round
  @saved.change(it => it.record(played))
}

pub fn retry() {
  @round.retry()
  focus.look_at_mat()
}

pub fn show_answer() {
  @round.show_answer()
  focus.look_at_mat()
}

pub fn choose(choice: Size) { @round.choose(choice) }

pub fn toggle_mark(segment: Size) {
  @round.toggle_mark(segment)
  @way_back.end_if_begun(@round)
}

pub fn work_it_out() {
  claim never uses record_result

  give_up_first_try()
  @round.work_it_out()
  @way_back.end_if_begun(@round)
  focus.look_at_question()
}

fn give_up_first_try() {
  puzzle = copy @round.puzzle
  @saved.change(it => it.give_up_first_try(puzzle))
}

pub fn choose_turn(turn: Turn) { @round.choose_turn(turn) }
pub fn move_notch(from: Size) { @round.move_notch(from) }

pub fn open_fold() {
  @round.open_fold()
  focus.look_at_mat()
}

pub fn go_on() {
  @round.go_on()
  focus.look_at_question()
}

pub fn back_to_predicting() {
  @round.back_to_predicting()
  focus.look_at_mat()
}

// These two are for playback.stet, since only this file can change the round.
pub fn play(from: Size, to: Size) { @round.play(from, to) }
pub fn advance(ticks: Size) { @round.advance(ticks) }
