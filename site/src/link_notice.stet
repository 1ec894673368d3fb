import icons { Icon }
import ./game

pub view LinkNotice() {
  <div class="alert warning">
    <p role="alert">"That link doesn't name a strip, so here's a new one."</p>
    <button class="ghost small" on.click={game.dismiss_link_notice()}>
      <Icon name={icons.x}/>
      "Dismiss"
    </button>
  </div>
}
