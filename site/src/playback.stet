// The animation's clock, which moves the puzzle's paper for as long as the round has further to go.
import ./game
import ./steps { Instant, ticks_per_step }

const step_milliseconds = 1400.0

// For someone who has asked for less motion, the paper jumps from one step to the next.
var skips_motion = false
live exact_instant = game.round.instant()

pub live instant = if @skips_motion and game.round.is_moving() {
  Instant { ..@exact_instant, progress: @exact_instant.progress.round() }
} else {
  @exact_instant
}

pub fn replay() { game.play(0, game.round.limit()) }

pub fn replay_step(index: Size) {
  game.play(index * ticks_per_step, (index + 1) * ticks_per_step)
}

pub fn seek(clock: Int) { game.play(clock, clock) }

task move_paper {
  run while game.round.is_moving()

  @skips_motion = Window.matches_media("(prefers-reduced-motion: reduce)")
  var last_frame = await Window.next_frame()
  loop {
    now = await Window.next_frame()

    // A hidden tab gets no frames, and shouldn't come back to find that it missed a fold.
    steps = min(now - last_frame, 250.0) / step_milliseconds
    last_frame = now
    game.advance((steps * F64(ticks_per_step)).round().to_int_clamped(1, ticks_per_step))
  }
}
