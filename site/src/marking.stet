import widgets/list_keys
import ./folding { Turn }
import ./game
import ./geometry { path_through }
import ./paper { Pin }
import ./sketch { Sketch, pitch }

const reach = pitch / 2.0

// The chosen shape, on which each segment can be marked.
pub view Marking(folds: List<Turn>, marks: List<Size>) {
  live sketch = Sketch(folds)
  live count = @sketch.track.segment_count()

  // Tab stops at one segment, and the arrow keys walk along the strip from there.
  var current: Size = 0

  fn walk(event: KeyEvent) {
    // Keys such as Alt+Left are the browser's.
    if event.alt or event.ctrl or event.meta { return }
    move =
      list_keys.move_for(event.key, :row) else list_keys.move_for(event.key, :column) else return
    event.prevent_default()
    @current = list_keys.item_after(move, @current, @count, :stop, _ => true) else @current
    Window.focus("segment-{@current}")
  }

  <svg
    class="sketch"
    viewBox={@sketch.view_box()}
    role="group"
    aria-label="Segments, from the pin"
    on.keydown={walk(event)}
  >
    <path class="line" d={path_through(@sketch.track.points)}/>
    <Pin at={@sketch.pin()}/>
    for segment in 0..@count {
      <g
        id="segment-{segment}"
        class="segment"
        role="checkbox"
        aria-label="Segment {segment + 1}"
        aria-checked={marks.has(Size(segment))}
        tabindex={if segment == @current { 0 } else { -1 }}
        transform="translate({@sketch.track.middle(segment).svg()})"
        on.focus={@current = segment}
        on.click={game.toggle_mark(segment)}
        on.keydown.space.prevent={if not event.repeat { game.toggle_mark(segment) }}
        on.keydown.enter.prevent={if not event.repeat { game.toggle_mark(segment) }}
      >
        // These diamonds tile the grid, so a press goes to the nearest segment.
        <path class="target" d="M0,-{reach} {reach},0 0,{reach} -{reach},0Z"/>
        <circle class="spot" r="11"/>
        if marks.has(Size(segment)) { <text dy="0.35em">{segment + 1}</text> }
      </g>
    }
  </svg>
}
