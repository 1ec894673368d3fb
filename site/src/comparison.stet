import ./count { Count }
import ./folding { FoldCount }
import ./game
import ./geometry { path_through }
import ./marks { Grade, graded }
import ./paper { Pin }
import ./ring { Ring }
import ./sketch { Sketch, pitch }
import ./stages { Strip }

// The prediction at the stage that the real strip has reached. The arms that should be out are
// inked in, and each shows how many of the marks would be folded into it.
pub view Comparison(guess: Strip, opened: FoldCount) {
  live sketch = Sketch(guess.folds)
  live counts = guess.stage(opened).notch_counts

  <svg
    class="sketch"
    viewBox={@sketch.view_box()}
    role="img"
    aria-label="Your prediction at this stage"
  >
    <g class="to-come">
      <path class="line" d={path_through(@sketch.track.points)}/>
      for mark in guess.notches {
        <circle r="6" transform="translate({@sketch.track.middle(mark).svg()})"/>
      }
    </g>
    <path class="line inked" d={path_through(@sketch.track.stretch(0, @counts.size - 1))}/>
    <Pin at={@sketch.pin()}/>
    if game.shown_contradiction is some(contradiction) {
      <Ring
        track={@sketch.track}
        segments={@counts.size}
        contradiction={contradiction}
        padding={19.0}
      />
    }
    if game.round.is_answer_out() {
      for grade in Grade.all {
        for segment in graded(game.round.puzzle.strip, guess, grade) {
          <g class="mark {grade.name}" transform="translate({@sketch.track.middle(segment).svg()})">
            <Outline grade={grade}/>
            <text dy="0.35em">{segment + 1}</text>
          </g>
        }
      }
    } else {
      for arm, count in @counts key arm {
        // A count makes way for a mark that's picked out on the same spot.
        is_taken = game.suspects.has(Size(arm))
        at = if is_taken { @sketch.beside(arm, pitch / 2.0) } else { @sketch.track.middle(arm) }
        if count > 0 { <Count arm={arm} count={count} at={at}/> }
      }
    }
    for mark in game.suspects {
      <g class="mark suspect" transform="translate({@sketch.track.middle(mark).svg()})">
        <path d="M0,-18 18,0 0,18 -18,0Z"/>
        <text dy="0.35em">{mark + 1}</text>
      </g>
    }
  </svg>
}

// Each grade has its own shape, for someone who can't tell the colors apart.
view Outline(grade: Grade) {
  match grade {
    :right => <circle r="14"/>
    :wrong => {
      <path class="cross" d="M-17,-17 17,17M17,-17 -17,17"/>
      <rect x="-12" y="-12" width="24" height="24"/>
    }
    :missed => <circle r="14" stroke-dasharray="5 3.8"/>
  }
}

pub view Legend() {
  <ul class="legend" aria-hidden="true">
    for grade in Grade.all {
      <li>
        <svg viewBox="-20 -20 40 40"><g class="mark {grade.name}"><Outline grade={grade}/></g></svg>
        {grade.title}
      </li>
    }
  </ul>
}
