import ./asking { Asking, WorkItOut }
import ./cards { Cards }
import ./comparison { Comparison, Legend }
import ./game
import ./marking { Marking }
import ./opening { Opening }
import ./puzzle
import ./verdict { Verdict }
import ./worksheet { Worksheet }

// The player's side of the desk, where a prediction is made.
pub view Notebook() {
  // Until it's judging, it sees the round only through the worksheet, the question and two Bools,
  // and can't deal the strip again from its link. The moves that it may make return nothing.
  claim never uses game.round except [
    game.worksheet,
    game.question,
    game.is_working,
    game.could_score,
    game.choose,
    game.toggle_mark,
    game.unfold,
    game.work_it_out,
    game.choose_turn,
    game.move_notch,
    game.open_fold,
    game.back_to_predicting,
    Judging,
  ]
  claim never uses puzzle.deal except [
    game.worksheet,
    game.question,
    game.is_working,
    game.could_score,
    game.choose,
    game.toggle_mark,
    game.unfold,
    game.work_it_out,
    game.choose_turn,
    game.move_notch,
    game.open_fold,
    game.back_to_predicting,
    Judging,
  ]

  <section
    id="notebook"
    class="notebook"
    aria-label={if game.is_working { "Your working" } else { "Your prediction" }}
    tabindex="-1"
  >
    if game.worksheet is some(sheet) {
      <Predicting sheet={sheet}/>
    } else if game.question is some(question) {
      <Asking question={question}/>
    } else {
      <Judging/>
    }
  </section>
}

view Judging() {
  if game.round.working() is some(working) { <Opening working={working}/> } else { <Unfolding/> }
}

view Unfolding() {
  guess = game.round.prediction() else return

  <Verdict guess={guess}/>
  <h2 class="task">"Your prediction, at the same stage"</h2>
  <div class="pad"><Comparison guess={guess} opened={game.round.opened()}/></div>
  if game.round.is_answer_out() { <Legend/> }
}

view Predicting(sheet: Worksheet) {
  <Cards shapes={sheet.shapes} choice={sheet.choice}/>
  <h2 class="task">
    <b>"2"</b>
    if sheet.notch_count == 1 {
      "Where will the notch land?"
    } else {
      "Where will the {sheet.notch_count} notches land?"
    }
  </h2>
  <div class="pad">
    if sheet.choice is some(choice) {
      <Marking key={sheet.shapes} folds={sheet.shapes[choice]} marks={sheet.marks}/>
    } else {
      <p class="muted">"Choose a shape, and it will appear here for you to mark."</p>
    }
  </div>
  <footer>
    <p class="muted" role="status">{next_move(sheet)}</p>
    <button class="primary" disabled={not sheet.can_unfold} on.click={game.unfold()}>
      "Unfold it"
    </button>
  </footer>
  <div class="row"><WorkItOut/></div>
}

fn next_move(sheet: Worksheet) -> Text {
  if sheet.choice is none { return "Every shape starts at the blue pin." }
  left = sheet.marks_left
  if left == 0 { return "Ready when you are." }
  if sheet.marks.is_empty() { return "Mark {left.with_noun("segment", "segments")}." }
  "Mark {left.with_noun("more segment", "more segments")}."
}
