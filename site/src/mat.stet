import ./confetti { Confetti }
import ./game
import ./paper { Paper, Pin }
import ./playback
import ./ring { Ring }
import ./scene { mat_view_box, scene_at }
import ./scissors { Scissors }
import ./timeline { Timeline }
import ./words

// The cutting mat, where the real strip is folded and opened.
pub view Mat() {
  live puzzle = game.round.puzzle
  live scene = scene_at(@puzzle.strip, playback.instant)

  <section id="mat" class="board" aria-label="The real strip">
    <p class="caption" aria-live="polite">{words.caption(@puzzle, playback.instant)}</p>
    <svg
      class="mat"
      viewBox={mat_view_box}
      role="img"
      aria-label="The paper strip, seen from above"
    >
      <Paper wall={@scene.wall}/>
      <Pin at={@scene.track.along(0, 0.0)}/>
      if game.shown_contradiction is some(contradiction) {
        <Ring
          track={@scene.track}
          segments={@scene.track.segment_count()}
          contradiction={contradiction}
          padding={32.0}
        />
      }
      if playback.instant.step == :snip and 0.0 < playback.instant.progress < 1.0 {
        targets = @puzzle.strip.notches.map(segment => @scene.track.middle(segment))
        <Scissors
          targets={targets}
          comes_from_left={2 * @puzzle.snip.skipped < @scene.track.segment_count()}
          progress={playback.instant.progress}
        />
      }
      if game.round.is_solved() { <Confetti/> }
    </svg>
    <Timeline/>
  </section>
}
