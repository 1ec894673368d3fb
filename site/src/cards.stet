import ./choices { Choice }
import ./game
import ./geometry { path_through }
import ./sketch { Sketch }
import ./words

// The shapes to choose from.
pub view Cards() {
  <fieldset class="cards">
    <legend class="task"><b>"1"</b> "Which shape will it open to?"</legend>
    <div>
      for index, choice in game.round.puzzle.choices key index {
        <Card index={index} choice={choice}/>
      }
    </div>
  </fieldset>
}

// The browser's arrow keys start from the card that has the focus, so that has to be the chosen
// one. A focus that's anywhere else is left alone.
pub fn pass_focus_to(choice: Size) {
  buttons = ".cards input"
  if Window.find(buttons, "").any(((_, has_focus)) => has_focus) {
    Window.focus_match(buttons, choice)
  }
}

view Card(index: Size, choice: Choice) {
  live sketch = Sketch(choice.folds, least_size: 150.0)
  live pin = @sketch.track.along(0, 0.0)

  <label>
    <input
      type="radio"
      name="shape"
      aria-label="Shape {words.letter(index)}"
      aria-description={words.route(choice.folds)}
      checked={game.round.choice == index}
      on.change={game.choose(index)}
    />
    <span aria-hidden="true">{words.letter(index)}</span>
    <svg viewBox={@sketch.view_box()} aria-hidden="true">
      <path d={path_through(@sketch.track.points)}/>
      <path class="pin" d={path_through([@pin, @pin])}/>
    </svg>
  </label>
}
