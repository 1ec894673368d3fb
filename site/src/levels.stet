import icons { Icon }
import widgets/toasts
import ./address
import ./game
import ./progress { most_stars }
import ./puzzle { Level }

// The levels, any of which can be played at once, the player's streak, and the strip's own buttons.
pub view Levels() {
  <div class="bar">
    <div class="levels" role="group" aria-label="Level">
      for level in Level.all { <LevelButton level={level}/> }
    </div>
    <dl>
      <div><dt>"Streak"</dt><dd>{game.progress.streak}</dd></div>
      <div><dt>"Best"</dt><dd>{game.progress.best_streak}</dd></div>
    </dl>
    <div class="row tools">
      <button class="ghost" on.click={game.start(game.round.puzzle.level)}>
        <Icon name={icons.shuffle}/>
        "New strip"
      </button>
      <button class="ghost" on.click={await share()}><Icon name={icons.link}/>"Share"</button>
    </div>
  </div>
}

fn share() {
  link = address.link_to(game.round.puzzle)
  if await Clipboard.write(link) {
    toasts.show("Copied a link to this very strip.", kind: :success)
  } else {
    toasts.show("The link couldn't be copied. It's {link}", duration: 0s)
  }
}

view LevelButton(level: Level) {
  live stars = game.progress.stars_at(level)
  live summary = "{level.folds} folds{if level.cuts_inside { ", inner cut" } else { "" }}"

  <button
    class="plain level level-{level.name}"
    aria-label={level.title}
    aria-description="{@summary}, {@stars} of {most_stars} stars"
    aria-pressed={level == game.round.puzzle.level}
    on.click={game.start(level)}
  >
    <b>{level.title}</b>
    <span class="stars">
      <span class="earned">{"★".repeat(@stars)}</span>{"☆".repeat(most_stars - @stars)}
    </span>
    <small>{@summary}</small>
  </button>
}
