import ./cards { Cards }
import ./game
import ./marking { Marking }

// The player's side of the desk, where a prediction is made.
pub view Notebook() {
  <section class="notebook" aria-label="Your prediction">
    <Predicting/>
  </section>
}

view Predicting() {
  live notches = game.round.puzzle.snip.layers

  <Cards/>
  <h2 class="task">
    <b>"2"</b>
    if @notches == 1 {
      "Where will the notch land?"
    } else {
      "Where will the {@notches} notches land?"
    }
  </h2>
  <div class="pad">
    if game.round.prediction() is some(guess) {
      <Marking key={game.round.puzzle.code()} folds={guess.folds}/>
    } else {
      <p class="muted">"Choose a shape, and it will appear here for you to mark."</p>
    }
  </div>
  <footer>
    <p class="muted" role="status">{next_move()}</p>
  </footer>
}

fn next_move() -> Text {
  if game.round.choice is none { return "Every shape starts at the blue pin." }
  left = game.round.marks_left()
  if left == 0 { return "Ready when you are." }
  if game.round.marks.is_empty() { return "Mark {left.with_noun("segment", "segments")}." }
  "Mark {left.with_noun("more segment", "more segments")}."
}
