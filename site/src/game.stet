// The round that's being played, and the player's progress.
import browser
import router
import storage
import ./focus
import ./folding { Turn }
import ./progress { Progress }
import ./puzzle { Level, Puzzle, from_code }
import ./question { question_for }
import ./round { Round }
import ./way_back { WayBack }
import ./worksheet { worksheet_for }

live saved = storage.slot("progress", Progress())

pub var round = Round(first_puzzle())
pub live worksheet = worksheet_for(@round)
pub live question = question_for(@round)
pub live is_working = @round.phase is :working(_)

var way_back = WayBack()
pub live can_go_back = @way_back.is_offered()

pub live shown_contradiction = @round.shown_contradiction()
pub live suspects = @round.suspects()

// A result is saved as soon as it's settled, but the score on show mustn't give it away.
var progress_before_unfolding = Progress()

pub live progress = if @round.phase == :unfolding {
  @progress_before_unfolding
} else {
  @saved.value
}

// Whether the prediction that was unfolded last counted toward the score.
pub live was_scored =
  @round.is_first_try and not @progress_before_unfolding.has_tried(@round.puzzle)

pub live could_score = @round.is_first_try and not @saved.value.has_tried(@round.puzzle)

fn first_puzzle() -> Puzzle {
  from_code(router.query("strip") else "") else random_puzzle(@saved.value.level)
}

// This is settled as the page opens, so that it outlasts the save that replaces the damaged score.
pub var shows_score_notice = @saved.is_unreadable

pub fn dismiss_score_notice() { @shows_score_notice = false }

// Someone who follows a damaged link mustn't take a random strip for the one that was shared.
pub var shows_link_notice = false

task check_link {
  if router.query("strip") is some(code) and from_code(code) is none {
    @shows_link_notice = true
    router.replace(address_without_strip())
  }
}

pub fn dismiss_link_notice() { @shows_link_notice = false }

fn address_without_strip() -> Href {
  query = URLSearchParams(window.location.search)
  query.delete("strip")

  // A browser leaves a fragment's backslashes as they are, but an Href can't have any.
  fragment = window.location.hash.replace(`\`, "%5C")
  safe_href("?{query.to_string()}{fragment}") else panic("the rest is escaped already")
}

fn random_puzzle(level: Level) -> Puzzle {
  @saved.value.deal_untried(level, Random.below(1_000_000))
}

// An easy level has few strips, so this takes care not to deal the same one twice running.
pub fn start(level: Level) {
  claim never uses record_result

  var next = random_puzzle(level)
  while next.strip == @round.puzzle.strip { next = random_puzzle(level) }
  @way_back.leave(@round)
  @round = Round(next)
  remember_level(level)
  dismiss_link_notice()

  // The address shouldn't go on naming a strip that's gone.
  if router.query("strip") is not none { router.replace("?") }
}

pub fn go_back() {
  claim never uses record_result

  @round = @way_back.go_back() else return
  remember_level(@round.puzzle.level)
  focus.look_at_mat()
}

fn remember_level(level: Level) { @saved.change(it => it.move_to(level)) }

pub fn next_strip(level: Level) {
  start(level)
  focus.look_at_mat()
}

pub fn unfold() {
  if not @round.can_unfold() { return }
  @progress_before_unfolding = @saved.value
  @round.unfold()
  record_result()
  focus.look_at_mat()
}

fn record_result() {
  played = copy @round
  @saved.change(it => it.record(played))
}

pub fn retry() {
  @round.retry()
  focus.look_at_mat()
}

pub fn show_answer() {
  @round.show_answer()
  focus.look_at_mat()
}

pub fn choose(choice: Size) { @round.choose(choice) }

pub fn toggle_mark(segment: Size) {
  @round.toggle_mark(segment)
  @way_back.end_if_begun(@round)
}

pub fn work_it_out() {
  claim never uses record_result

  give_up_first_try()
  @round.work_it_out()
  @way_back.end_if_begun(@round)
  focus.look_at_question()
}

fn give_up_first_try() {
  puzzle = copy @round.puzzle
  @saved.change(it => it.give_up_first_try(puzzle))
}

pub fn choose_turn(turn: Turn) { @round.choose_turn(turn) }
pub fn move_notch(from: Size) { @round.move_notch(from) }

pub fn open_fold() {
  @round.open_fold()
  focus.look_at_mat()
}

pub fn go_on() {
  @round.go_on()
  focus.look_at_question()
}

pub fn back_to_predicting() {
  @round.back_to_predicting()
  focus.look_at_mat()
}

pub fn play(from: Size, to: Size) { @round.play(from, to) }
pub fn advance(ticks: Size) { @round.advance(ticks) }
