import icons { Icon }
import site
import widgets/toasts
import ./commands
import ./game
import ./help { Help }
import ./levels { Levels }
import ./mat { Mat }
import ./notebook { Notebook }

const config = site.Config { base: "./" }

view Page() {
  var shows_help = false

  <div class="page" on.keydown={commands.press(event)}>
    <header class="masthead">
      <hgroup>
        <h1>"Unfold It " <em>"in Your Head"</em></h1>
        <p>"Watch the folds, then predict the zigzag when every crease opens to a right angle."</p>
      </hgroup>
      <button class="ghost" on.click={@shows_help = true}>
        <Icon name={icons.circle_question_mark}/>
        "How to play"
      </button>
    </header>
    <main><Puzzles/></main>
    if @shows_help { <Help on.close={@shows_help = false}/> }
    <toasts.ToastList/>
  </div>
}

view Puzzles() {
  <Levels/>
  <div class="desk level-{game.round.puzzle.level.name}">
    <Mat/>
    <Notebook/>
  </div>
}
