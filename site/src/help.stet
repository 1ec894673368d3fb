import widgets/dialog
import widgets/shortcuts
import ./commands

pub view Help(on.close) {
  <dialog.Dialog class="help" aria-label="How to play" on.close={on.close()}>
    <h2 tabindex="-1" autofocus>"How to play"</h2>
    <ol>
      <li>
        <b>"Watch. "</b>
        "A strip stands on its edge, pinned at one end. It's folded in half a few times, and then "
        "some of its layers are clipped."
      </li>
      <li>
        <b>"Predict. "</b>
        "Choose the shape that it makes when every crease opens to a right angle, and mark one "
        "segment for each clipped layer."
      </li>
      <li>
        <b>"Unfold. "</b>
        "The strip opens a fold at a time, and stops if it contradicts you. Get it right on the "
        "first try to earn a star."
      </li>
    </ol>
    <p>
      <b>"Work it out "</b>
      "takes you through a strip one fold at a time. Say which way the new corner turns and where "
      "the notches go, and then see why. It gives up that strip's star, but your streak is safe."
    </p>
    <details>
      <summary>"Stuck? Here's a way to think about it"</summary>
      <p>
        "Work backward. The last fold opens first, and it's the first turn after the pin. Each "
        "earlier fold then adds its own turn, and a copy of all that's out so far, walked in reverse."
      </p>
      <p>
        "For the notches, split the packet down the middle. If the last fold went left, the left "
        "half swings away, and takes its notches with it. Then split each half again."
      </p>
    </details>
    <details>
      <summary>"Keys"</summary>
      <shortcuts.Sheet commands={commands.commands}/>
      <p>"On the large shape, the arrow keys walk along the strip, and Space marks a segment."</p>
    </details>
    <footer><button class="primary" on.click={on.close()}>"Got it"</button></footer>
  </dialog.Dialog>
}
