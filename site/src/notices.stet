import icons { Icon }
import ./game

// What went wrong as the page opened.
pub view Notices() {
  if game.shows_link_notice {
    <Notice id="link-notice" on.dismiss={game.dismiss_link_notice()}>
      "That link doesn't name a strip, so here's a new one."
    </Notice>
  }
  if game.shows_score_notice {
    <Notice id="score-notice" on.dismiss={game.dismiss_score_notice()}>
      "Your saved score couldn't be read, so it starts again from nothing."
    </Notice>
  }
}

view Notice(id: Literal, children: view(), on.dismiss) {
  <div class="alert warning">
    <p id={id} role="alert">children()</p>
    <button class="ghost small" aria-describedby={id} on.click={on.dismiss()}>
      <Icon name={icons.x}/>
      "Dismiss"
    </button>
  </div>
}
