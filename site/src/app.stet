import icons { Icon }
import site
import widgets/tabs
import widgets/toasts
import ./commands
import ./fold_your_own { FoldYourOwn }
import ./game
import ./help { Help }
import ./levels { Levels }
import ./mat { Mat }
import ./notebook { Notebook }
import ./notices { Notices }
import ./progress
import ./puzzle
import ./round
import ./verdict

const config = site.Config { base: "./" }

// Whatever is added to the page, only the button that offers the answer can ask for it.
claim never uses round.Round.show_answer except [verdict.ShowAnswer]

// And there's no other way to change the saved score.
claim never uses Storage.set except [
  game.record_result,
  game.give_up_first_try,
  game.remember_level,
]

claim never uses progress.Progress.record except [game.unfold]

// No working begins but by the move that gives up the first try.
claim never uses round.Round.work_it_out except [game.work_it_out]
claim before round.Round.work_it_out(_) { game.give_up_first_try returned _ }

// Apart from a link's strip, every deal goes through the one that passes over tried strips.
claim never uses puzzle.deal except [progress.Progress.deal_untried, puzzle.from_code]

table Mode      | title: Str {
  puzzles       | "Puzzles"
  fold_your_own | "Fold your own"
}

view Page() {
  var mode = Mode.puzzles
  var shows_help = false

  <div class="page" on.keydown={if @mode == :puzzles { commands.press(event) }}>
    <header class="masthead">
      <hgroup>
        <h1>"Unfold It " <em>"in Your Head"</em></h1>
        <p>"Watch the folds, then predict the zigzag when every crease opens to a right angle."</p>
      </hgroup>
      <tabs.Tabs
        id="modes"
        aria-label="Ways to play"
        items={Mode.all}
        selected={@mode}
        on.select={@mode = value}
      >
        view label(item) { {item.title} }
      </tabs.Tabs>
      <button class="ghost" on.click={@shows_help = true}>
        <Icon name={icons.circle_question_mark}/>
        "How to play"
      </button>
    </header>
    <main>
      <Notices/>
      <tabs.Panel id="modes">
        match @mode {
          :puzzles => <Puzzles/>
          :fold_your_own => <FoldYourOwn/>
        }
      </tabs.Panel>
    </main>
    if @shows_help { <Help on.close={@shows_help = false}/> }
    <toasts.ToastList/>
  </div>
}

view Puzzles() {
  <Levels/>
  <div class="desk level-{game.round.puzzle.level.name}" class.working={game.is_working}>
    <div class="mat-side">
      if game.can_go_back {
        <button class="primary go-back" on.click={game.go_back()}>
          <Icon name={icons.undo_2}/>
          "Back to the last strip"
        </button>
      }
      <Mat/>
    </div>
    <Notebook/>
  </div>
}
