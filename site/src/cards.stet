import ./folding { Turn }
import ./game
import ./geometry { path_through }
import ./sketch { Sketch }
import ./words

// The shapes to choose from.
pub view Cards(shapes: List<List<Turn>>, choice: Size?) {
  <fieldset class="cards">
    <legend class="task"><b>"1"</b> "Which shape will it open to?"</legend>
    <div>
      for index, folds in shapes key index {
        <Card index={index} folds={folds} is_chosen={choice == index}/>
      }
    </div>
  </fieldset>
}

// The browser's arrow keys start from the card that has the focus, so that has to be the chosen
// one. A focus that's anywhere else is left alone.
pub fn pass_focus_to(choice: Size) {
  buttons = ".cards input"
  if Window.find(buttons, "").any(((_, has_focus)) => has_focus) {
    Window.focus_match(buttons, choice)
  }
}

view Card(index: Size, folds: List<Turn>, is_chosen: Bool) {
  live sketch = Sketch(folds, least_size: 150.0)
  live pin = @sketch.track.along(0, 0.0)

  <label class="option">
    <input
      type="radio"
      name="shape"
      aria-label="Shape {words.letter(index)}"
      aria-description={words.route(folds)}
      checked={is_chosen}
      on.change={game.choose(index)}
    />
    <span aria-hidden="true">{words.letter(index)}</span>
    <svg viewBox={@sketch.view_box()} aria-hidden="true">
      <path d={path_through(@sketch.track.points)}/>
      <path class="pin" d={path_through([@pin, @pin])}/>
    </svg>
  </label>
}
