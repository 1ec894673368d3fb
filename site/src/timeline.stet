import icons { Icon }
import ./arrow { arrow }
import ./game
import ./playback
import ./steps { Step, all_steps, ticks_per_step }
import ./words

// A button to watch each step again, and a slider to move the paper by hand.
pub view Timeline() {
  live steps = all_steps(game.round.puzzle.fold_count())
  live is_locked = game.round.is_opening()

  <div class="timeline">
    <button
      class="plain replay"
      aria-label="Replay"
      title="Replay"
      disabled={@is_locked}
      on.click={playback.replay()}
    >
      <Icon name={icons.rotate_ccw}/>
    </button>
    <div class="steps" role="group" aria-label="Steps">
      for index, step in @steps key index {
        <button
          class="plain step"
          class.opening={step is :open(_)}
          aria-label={words.step_name(game.round.puzzle, step)}
          aria-current={if index == playback.instant.index { "step" } else { "false" }}
          disabled={@is_locked or index * ticks_per_step >= game.round.limit()}
          on.click={playback.replay_step(index)}
        >
          <StepFace step={step}/>
        </button>
      }
    </div>
    <input
      type="range"
      aria-label="Move the paper"
      min="0"
      max={@steps.size * ticks_per_step}
      step="50"
      disabled={@is_locked}
      value={game.round.clock}
      on.input={playback.seek(value)}
    />
  </div>
}

view StepFace(step: Step) {
  match step {
    :fold(fold) => {
      turn = game.round.puzzle.strip.folds[fold]
      <span>{fold + 1} <Icon name={arrow(turn)}/></span>
      <small>{turn.name}</small>
    }
    :snip => {
      <span><Icon name={icons.scissors}/></span>
      <small>"snip"</small>
    }
    :open(fold) => {
      <span>{fold + 1}</span>
      <small>"open"</small>
    }
  }
}
