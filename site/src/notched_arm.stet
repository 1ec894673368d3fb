import icons { Icon }
import ./game
import ./layers { partner }
import ./question { Question }
import ./words

// One notched arm: its layers, and how its notches are shared with the arm that swings out of it.
pub view NotchedArm(question: Question, arm: Size) {
  clipped = question.clipped_in(arm)
  layers = question.layers_per_arm()
  new_arm = partner(arm, question.open_folds.size)

  <div class="notched-arm" role="group" aria-labelledby="layers-{arm}">
    <div class="bundle">
      <p id="layers-{arm}">
        <b>"Arm {arm + 1}: "</b>
        "{words.numbered("layer", clipped)} of {layers} clipped"
      </p>
      <div class="layers" class.many={layers > 16} aria-hidden="true">
        for layer in 0..layers {
          <span class.clipped={clipped.has(Size(layer))}>{layer + 1}</span>
        }
      </div>
    </div>
    <div class="tallies">
      <Tally arm={arm} count={question.notches_in(arm)}/>
      <Move from={new_arm} to={arm} count={question.notches_in(new_arm)}/>
      <Move from={arm} to={new_arm} count={question.notches_in(arm)}/>
      <Tally arm={new_arm} count={question.notches_in(new_arm)}/>
    </div>
  </div>
}

view Tally(arm: Size, count: Size) {
  <span class="tally" role="status" aria-atomic="true">
    <b class.notched={count > 0}>{count}</b>
    " in arm {arm + 1}"
  </span>
}

// It isn't `disabled` when there's nothing left to move, since it would then lose the focus.
view Move(from: Size, to: Size, count: Size) {
  label = "Move a notch to arm {to + 1}"

  <button
    class="icon"
    aria-label={label}
    title={label}
    aria-disabled={count == 0}
    on.click={game.move_notch(from)}
  >
    <Icon name={if to < from { icons.arrow_left } else { icons.arrow_right }}/>
  </button>
}
