import icons { Icon }
import extra/zoomable { Zoom, Zoomable }
import ./arrow { arrow }
import ./folding { Turn, most_folds, segment_count }
import ./own_strip
import ./paper { Paper, Pin }
import ./scene { mat_view_box, opened_scene }

const crossing_sentence = "Real paper couldn't lie like this: it would pass through itself."

// The tab with no puzzle on it, for seeing what any folds open to.
pub view FoldYourOwn() {
  live scene = opened_scene(own_strip.bends)
  live count = own_strip.folds.size
  var zoom = Zoom()

  // New folds put the paper somewhere else, which may be outside the part that's zoomed in on.
  task zoom_out {
    restart on own_strip.times_refolded

    @zoom = Zoom()
  }

  <div class="desk fold-your-own">
    <section class="board" aria-label="Your strip">
      <p class="caption" aria-live="polite">
        if @count == 0 {
          "A flat strip, waiting for its first fold."
        } else {
          "{@count.with_noun("fold makes", "folds make")} {segment_count(@count).with_commas()} segments."
        }
      </p>
      <Zoomable class="window" label="The opened strip" fills={true} zoom={edit @zoom}>
        <svg viewBox={mat_view_box} role="img" aria-label="The paper strip, seen from above">
          <Paper wall={@scene.wall}/>
          <Pin at={@scene.track.along(0, 0.0)}/>
        </svg>
      </Zoomable>
      <p class="impossible" role="status" data-room-for={crossing_sentence}>
        if own_strip.is_impossible { <span>{crossing_sentence}</span> }
      </p>
    </section>
    <section class="notebook" aria-label="Your folds">
      <Folds/>
      <Patterns/>
      <Angle/>
      <p class="aside">
        "Fold the same way every time, and you get the Heighway dragon. Try reversing fold 1: the "
        "shape only turns around, which is why a puzzle never offers it as a wrong answer."
      </p>
    </section>
  </div>
}

view Folds() {
  <div class="stack">
    <h2 class="task">"Fold your own dragon"</h2>
    <p class="muted">"Each new fold creases every segment in two. Press a fold to reverse it."</p>
    <div class="folds">
      for fold in 0..most_folds {
        if own_strip.folds.get(fold) is some(turn) {
          <button
            class="fold"
            aria-label="Reverse fold {fold + 1}, now {turn.name}"
            on.click={own_strip.reverse_fold(fold)}
          >
            <span>{fold + 1} <Icon name={arrow(turn)}/></span>
            <small>{turn.name}</small>
          </button>
        } else {
          <span class="unused"></span>
        }
      }
    </div>
    <div class="row">
      for turn in Turn.all {
        <button
          class="primary"
          disabled={not own_strip.can_fold}
          on.click={own_strip.add_fold(turn)}
        >
          <Icon name={arrow(turn)}/>
          "Fold {turn.name}"
        </button>
      }
      <button disabled={own_strip.folds.is_empty()} on.click={own_strip.undo_fold()}>
        "Undo a fold"
      </button>
    </div>
  </div>
}

view Patterns() {
  fn either_way() -> Turn { Turn.all[Random.below(2)] }

  <div class="stack">
    <h2 class="task">"Or start from a pattern"</h2>
    <div class="row">
      <button on.click={own_strip.refold(List.filled(most_folds, Turn.left))}>"Always left"</button>
      <button on.click={own_strip.refold(List.filled_by(most_folds, fold => Turn.all[fold % 2]))}>
        "Alternating"
      </button>
      <button on.click={own_strip.refold(List.filled_by(most_folds, _ => either_way()))}>
        "Surprise me"
      </button>
      <button on.click={own_strip.refold([])}>"Flat strip"</button>
    </div>
  </div>
}

view Angle() {
  <div class="stack">
    <h2 class="task">"Open each crease to {own_strip.degrees}°"</h2>
    <div class="row">
      <input
        type="range"
        aria-label="Crease angle"
        min="60"
        max="180"
        value={own_strip.degrees}
        on.input={own_strip.open_to(value)}
      />
      <button disabled={own_strip.degrees == 90} on.click={own_strip.open_to(90)}>
        "Right angle"
      </button>
    </div>
  </div>
}
