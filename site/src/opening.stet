// A working's answer, while its fold opens and once it has been checked.
import icons { Icon }
import ./arms { Arms }
import ./folding { segment_count }
import ./game
import ./lessons
import ./stages { Strip }
import ./working { Working }

pub view Opening(working: Working) {
  answer = working.answer() else return
  is_checked = working.status == :checked
  is_missed = working.miss() is not none

  <div class="verdict" class.solved={is_checked and not is_missed} class.stopped={is_missed}>
    <div role="status">
      if is_checked {
        <Lesson working={working} answer={answer}/>
      } else {
        <h2>"Opening fold {working.fold() + 1}…"</h2>
      }
    </div>
    if working.is_finished() {
      <div class="row">
        <button class="primary" on.click={game.next_strip(game.round.puzzle.level)}>
          "Next strip"
        </button>
      </div>
    } else if is_checked {
      <div class="row">
        <button class="primary" on.click={game.go_on()}>"Go on"</button>
        <button on.click={game.back_to_predicting()}>"Back to predicting"</button>
      </div>
    }
  </div>
  <h2 class="task">"Your answer"</h2>
  <div class="pad">
    <Arms
      folds={answer.folds}
      notches={answer.notches}
      already_out={segment_count(working.opened)}
      miss={working.miss()}
    />
  </div>
}

view Lesson(working: Working, answer: Strip) {
  real = working.real

  if working.miss() is some(found) {
    <h2><Icon name={icons.circle_x}/>"Not quite"</h2>
    <p>{lessons.what_was_missed(real, answer, found)}</p>
  } else {
    <h2><Icon name={icons.circle_check}/>"Right"</h2>
  }
  <p>{lessons.how_it_opens(real, working.fold())}</p>
  <p>{lessons.where_notches_are(real, working.answered())}</p>
  if working.is_finished() {
    <p>
      <b>"{lessons.how_many_were_right(working)} "</b>
      {lessons.what_it_opens_to(game.round.puzzle)}
    </p>
  }
}
