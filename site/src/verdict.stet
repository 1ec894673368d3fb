import icons { Icon }
import ./asking { WorkItOut }
import ./game
import ./reasons
import ./stages { Contradiction, Strip }
import ./words

// How the prediction is faring, and what can be done next.
pub view Verdict(guess: Strip) {
  live is_over = game.round.phase != :unfolding

  <div
    class="verdict"
    class.solved={game.round.is_solved()}
    class.stopped={game.round.is_stopped()}
  >
    <div role="status">
      if not @is_over {
        <h2>"Unfolding…"</h2>
        <p>
          "The last fold opens first. The strip will stop if it parts ways with your prediction."
        </p>
      } else if game.round.phase == :revealed {
        <Revealed guess={guess}/>
      } else if game.round.contradiction is some(found) {
        <Stopped guess={guess} found={found}/>
      } else {
        <Solved/>
      }
    </div>
    if @is_over { <Actions/> }
  </div>
}

view Solved() {
  <h2>
    <Icon name={icons.circle_check}/>
    if game.was_scored { "You saw it coming" } else { "That's the one" }
  </h2>
  <p>{reasons.what_went_right(game.round.puzzle.strip)}</p>
}

view Stopped(guess: Strip, found: Contradiction) {
  real = game.round.puzzle.strip

  <h2>
    <Icon name={icons.circle_pause}/>"Stopped as fold {reasons.stopping_fold(real, found)} opened"
  </h2>
  <p>{reasons.what_went_wrong(real, guess, found)}</p>
  if not game.suspects.is_empty() { <p>{reasons.which_marks_fold_in(game.suspects)}</p> }

  // A wrong shape keeps its secret until the strip shows it up, for the sake of a second try.
  if found.fault is :turn(_) { <Diagnosis/> }
}

view Revealed(guess: Strip) {
  <h2><Icon name={icons.eye}/>"It opens to shape {words.letter(game.round.puzzle.answer())}"</h2>
  <p>{reasons.where_notches_land(game.round.puzzle.strip)}</p>
  <p>{reasons.how_marks_fared(game.round.puzzle.strip, guess)}</p>
  <Diagnosis/>
}

view Diagnosis() {
  puzzle = game.round.puzzle
  choice = game.round.choice else return
  mistakes = puzzle.choices[choice].mistakes

  if mistakes.is_empty() { return }

  <p>
    "Shape {words.letter(choice)} is what you'd get if {reasons.supposition(puzzle.strip.folds, mistakes)}."
  </p>
}

view Actions() {
  level = game.round.puzzle.level

  <div class="row">
    if game.round.is_stopped() {
      <button class="primary" on.click={game.retry()}>"Try again"</button>
      <WorkItOut/>
      <ShowAnswer/>
      <button class="ghost" on.click={game.next_strip(level)}>"Next strip"</button>
    } else if game.round.is_solved() and game.progress.level_after(level) is some(harder) {
      <button class="primary" on.click={game.next_strip(harder)}>"On to {harder.title}"</button>
      <button on.click={game.next_strip(level)}>"Next strip"</button>
    } else {
      <button class="primary" on.click={game.next_strip(level)}>"Next strip"</button>
    }
  </div>
}

// This is a view of its own so that a claim in app.stet can name it.
pub view ShowAnswer() {
  <button on.click={game.show_answer()}>"Show the answer"</button>
}
