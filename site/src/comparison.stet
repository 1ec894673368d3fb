import ./folding { FoldCount }
import ./game
import ./geometry { path_through }
import ./paper { Pin }
import ./ring { Ring }
import ./sketch { Sketch }
import ./stages { Strip }

// The prediction at the stage that the real strip has reached. The arms that should be out are
// inked in, and each shows how many of the marks would be folded into it.
pub view Comparison(guess: Strip, opened: FoldCount) {
  live sketch = Sketch(guess.folds)
  live counts = guess.stage(opened).notch_counts

  <svg
    class="sketch"
    viewBox={@sketch.view_box()}
    role="img"
    aria-label="Your prediction at this stage"
  >
    <g class="to-come">
      <path class="line" d={path_through(@sketch.track.points)}/>
      for mark in guess.notches {
        <circle r="6" transform="translate({@sketch.track.middle(mark).svg()})"/>
      }
    </g>
    <path class="line inked" d={path_through(@sketch.track.stretch(0, @counts.size - 1))}/>
    <Pin at={@sketch.pin()}/>
    if game.shown_contradiction is some(contradiction) {
      <Ring
        track={@sketch.track}
        segments={@counts.size}
        contradiction={contradiction}
        padding={19.0}
      />
    }
    for arm, count in @counts key arm {
      if count > 0 {
        // A count makes way for a mark that's picked out on the same spot.
        is_taken = game.suspects.has(arm)
        at = if is_taken { @sketch.beside(arm, 25.0) } else { @sketch.track.middle(arm) }
        <g class="count" data-arm={arm + 1} transform="translate({at.svg()})">
          <circle r="11"/>
          <text dy="0.35em">{count}</text>
        </g>
      }
    }
    for mark in game.suspects {
      <g class="mark suspect" transform="translate({@sketch.track.middle(mark).svg()})">
        <path d="M0,-18 18,0 0,18 -18,0Z"/>
        <text dy="0.35em">{mark + 1}</text>
      </g>
    }
  </svg>
}
