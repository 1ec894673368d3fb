// The puzzle's keyboard shortcuts.
import widgets/shortcuts { Command }
import ./cards
import ./game
import ./playback
import ./words

pub type Action = choose(Size) | unfold | replay | new_strip

pub live commands = shape_commands() + [
  Command { id: Action.unfold, label: "Unfold it", keys: "u" },
  Command { id: Action.replay, label: "Replay", keys: "r" },
  Command { id: Action.new_strip, label: "New strip", keys: "n" },
]

var listener = shortcuts.Listener()

fn shape_commands() -> List<Command<Action>> {
  List.filled_by(game.round.puzzle.choices.size, choice => Command {
    id: Action.choose(choice),
    label: "Choose shape {words.letter(choice)}",
    keys: words.letter(choice).lower_ascii(),
  })
}

pub fn press(event: KeyEvent) {
  match @listener.press(event, @commands) else return {
    :choose(choice) => {
      game.choose(choice)
      cards.pass_focus_to(choice)
    }
    :unfold => game.unfold()
    :replay => playback.replay()
    :new_strip => game.next_strip(game.round.puzzle.level)
  }
}
