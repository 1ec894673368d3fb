import icons { Icon }
import ./address
import ./game

// Someone who follows a damaged link mustn't take a random strip for the one that was shared.
var is_link_notice_dismissed = false
live shows_link_notice = address.is_link_damaged and not @is_link_notice_dismissed

// This is settled as the page opens, so that it outlasts the save that replaces the damaged score.
var shows_score_notice = game.is_score_unreadable

// What went wrong as the page opened.
pub view Notices() {
  if @shows_link_notice {
    <Notice id="link-notice" on.dismiss={@is_link_notice_dismissed = true}>
      "That link doesn't name a strip, so here's a new one."
    </Notice>
  }
  if @shows_score_notice {
    <Notice id="score-notice" on.dismiss={@shows_score_notice = false}>
      "Your saved score couldn't be read, so it starts again from nothing."
    </Notice>
  }
}

view Notice(id: Literal, children: view(), on.dismiss) {
  <div class="alert warning">
    <p id={id} role="alert">children()</p>
    <button class="ghost small" aria-describedby={id} on.click={on.dismiss()}>
      <Icon name={icons.x}/>
      "Dismiss"
    </button>
  </div>
}
