import ./cards { Cards }
import ./comparison { Comparison }
import ./game
import ./marking { Marking }
import ./verdict { Verdict }

// The player's side of the desk, where a prediction is made.
pub view Notebook() {
  <section id="notebook" class="notebook" aria-label="Your prediction" tabindex="-1">
    if game.round.phase == :predicting {
      <Predicting/>
    } else if game.round.prediction() is some(guess) {
      <Verdict guess={guess}/>
      <h2 class="task">"Your prediction, at the same stage"</h2>
      <div class="pad"><Comparison guess={guess} opened={game.round.opened()}/></div>
    }
  </section>
}

view Predicting() {
  live notches = game.round.puzzle.snip.layers

  <Cards/>
  <h2 class="task">
    <b>"2"</b>
    if @notches == 1 {
      "Where will the notch land?"
    } else {
      "Where will the {@notches} notches land?"
    }
  </h2>
  <div class="pad">
    if game.round.prediction() is some(guess) {
      <Marking key={game.round.puzzle.code()} folds={guess.folds}/>
    } else {
      <p class="muted">"Choose a shape, and it will appear here for you to mark."</p>
    }
  </div>
  <footer>
    <p class="muted" role="status">{next_move()}</p>
    <button class="primary" disabled={not game.round.can_unfold()} on.click={game.unfold()}>
      "Unfold it"
    </button>
  </footer>
}

fn next_move() -> Text {
  if game.round.choice is none { return "Every shape starts at the blue pin." }
  left = game.round.marks_left()
  if left == 0 { return "Ready when you are." }
  if game.round.marks.is_empty() { return "Mark {left.with_noun("segment", "segments")}." }
  "Mark {left.with_noun("more segment", "more segments")}."
}
