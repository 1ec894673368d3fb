import ./game
import ./paper { Paper, Pin }
import ./scene { scene_at }

// The cutting mat, where the real strip is folded and opened.
pub view Mat() {
  live scene = scene_at(game.round.puzzle.strip, game.instant)

  <svg class="mat" viewBox="0 0 640 520" role="img" aria-label="The paper strip, seen from above">
    <Paper wall={@scene.wall}/>
    <Pin at={@scene.track.along(0, 0.0)}/>
  </svg>
}
