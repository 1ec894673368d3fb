import icons
import ./folding { Turn }

// The icon for a fold or a corner that goes this way.
pub fn arrow(turn: Turn) -> icons.Drawing {
  if turn == :left { icons.corner_up_left } else { icons.corner_up_right }
}
