import ./game
import ./progress { most_stars }
import ./puzzle { Level }

// The levels, any of which can be played at once, and the player's streak.
pub view Levels() {
  <div class="bar">
    <div class="levels" role="group" aria-label="Level">
      for level in Level.all { <LevelButton level={level}/> }
    </div>
    <dl>
      <div><dt>"Streak"</dt><dd>{game.progress.streak}</dd></div>
      <div><dt>"Best"</dt><dd>{game.progress.best_streak}</dd></div>
    </dl>
  </div>
}

view LevelButton(level: Level) {
  live stars = game.progress.stars_at(level)
  live summary = "{level.folds} folds{if level.cuts_inside { ", inner cut" } else { "" }}"

  <button
    class="plain level-{level.name}"
    aria-label={level.title}
    aria-description="{@summary}, {@stars} of {most_stars} stars"
    aria-pressed={level == game.round.puzzle.level}
    on.click={game.start(level)}
  >
    <b>{level.title}</b>
    <span class="stars">
      <span class="earned">{"★".repeat(@stars)}</span>{"★".repeat(most_stars - @stars)}
    </span>
    <small>{@summary}</small>
  </button>
}
