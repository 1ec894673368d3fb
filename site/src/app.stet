import site
import ./game
import ./levels { Levels }
import ./mat { Mat }
import ./notebook { Notebook }

const config = site.Config { base: "./" }

view Page() {
  <div class="page">
    <header class="masthead">
      <hgroup>
        <h1>"Unfold It " <em>"in Your Head"</em></h1>
        <p>"Watch the folds, then predict the zigzag that opens out."</p>
      </hgroup>
    </header>
    <main>
      <Levels/>
      <div class="desk level-{game.round.puzzle.level.name}">
        <Mat/>
        <Notebook/>
      </div>
    </main>
  </div>
}
