import ./count { Count }
import ./folding { Turn }
import ./geometry { path_through }
import ./paper { Pin }
import ./ring { Ring }
import ./sketch { Sketch }
import ./stages { Contradiction }
import ./words

// A working's arms, each with its number and its notches. `notches` has the arm of each one. The
// arms beyond those that are `already_out` are the ones that the answer adds.
pub view Arms(
  folds: List<Turn>,
  notches: List<Size>,
  already_out: Size,
  miss: Contradiction? = none,
) {
  live sketch = Sketch.enlarged(folds)
  live arms = @sketch.track.segment_count()

  <svg
    class="sketch"
    viewBox={@sketch.view_box()}
    role="img"
    aria-label={if @arms == 1 { "1 arm." } else { "{@arms} arms. {words.route(folds)}" }}
  >
    <path class="line whole" d={path_through(@sketch.track.points)}/>
    <path class="line inked" d={path_through(@sketch.track.stretch(0, already_out - 1))}/>
    <Pin at={@sketch.pin()}/>
    if miss is some(found) {
      <Ring track={@sketch.track} segments={@arms} contradiction={found} padding={30.0}/>
    }
    for arm in 0..@arms {
      count = notches.count(it => it == arm)

      // A number that makes room for a count also steps back, to miss the one across from it.
      place = if count > 0 {
        @sketch.beside(arm, 24.0, back: 6.0)
      } else {
        @sketch.beside(arm, 12.0)
      }
      <text class="arm" class.notched={count > 0} x={place.x} y={place.y} dy="0.35em">
        {arm + 1}
      </text>
      if count > 0 {
        <Count arm={arm} count={count} at={@sketch.track.middle(arm)}/>
      }
    }
  </svg>
}
