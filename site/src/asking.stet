// The two questions that a working asks before each fold opens.
import icons { Icon }
import ./arms { Arms }
import ./arrow { arrow }
import ./folding { Turn, segment_count }
import ./game
import ./notched_arm { NotchedArm }
import ./question { Question }

pub view WorkItOut() {
  <button
    aria-describedby={if game.could_score { some("star-cost") } else { none }}
    on.click={game.work_it_out()}
  >
    "Work it out"
  </button>
  if game.could_score {
    <span id="star-cost" class="muted">"This gives up the strip's star."</span>
  }
}

pub view Asking(question: Question) {
  arms = segment_count(question.open_folds.size)
  growth = if arms == 1 { "1 arm becomes 2" } else { "{arms} arms become {2 * arms}" }

  <h2 id="question" class="task" tabindex="-1">"Open fold {question.fold + 1}: {growth}"</h2>
  <div class="pad compact">
    if question.turn is some(turn) {
      <Arms folds={[turn] + question.open_folds} notches={question.notches} already_out={arms}/>
    } else {
      notches = question.clipped.map(place => place.arm)
      <Arms folds={question.open_folds} notches={notches} already_out={arms}/>
    }
  </div>
  <Turns chosen={question.turn}/>
  <div>
    <h3 class="task"><b>"2"</b> "Where do the notches go?"</h3>
    <p class="muted">
      "Half of each arm swings out. Count its layers from the left, walking from the pin."
    </p>
  </div>
  for arm in 0..arms {
    if not question.clipped_in(arm).is_empty() { <NotchedArm question={question} arm={arm}/> }
  }
  <footer>
    <button on.click={game.back_to_predicting()}>"Back to predicting"</button>
    <button class="primary" disabled={question.turn is none} on.click={game.open_fold()}>
      "Open it"
    </button>
  </footer>
}

view Turns(chosen: Turn?) {
  <div class="turns" role="radiogroup" aria-labelledby="which-way">
    <h3 id="which-way" class="task"><b>"1"</b> "Which way does the new corner turn?"</h3>
    <div>
      for turn in Turn.all {
        <label class="option">
          <input
            type="radio"
            name="turn"
            aria-label="Turn {turn.name}"
            checked={chosen == turn}
            on.change={game.choose_turn(turn)}
          />
          <Icon name={arrow(turn)}/>
          {turn.name}
        </label>
      }
    </div>
  </div>
}
