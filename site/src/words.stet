// The sentences that describe a puzzle, and the phrases that other sentences share. People count
// folds and layers from 1.
import ./folding { Turn, creases, segment_count }
import ./puzzle { Puzzle }
import ./steps { Instant, Step }

pub fn step_name(puzzle: Puzzle, step: Step) -> Text {
  match step {
    :fold(fold) => "Fold {fold + 1} {puzzle.strip.folds[fold].name}"
    :snip => "Snip"
    :open(fold) => "Open fold {fold + 1}"
  }
}

pub fn caption(puzzle: Puzzle, instant: Instant) -> Text {
  match instant.step {
    :fold(fold) => {
      "Fold {fold + 1} swings {puzzle.strip.folds[fold].name}, making {segment_count(fold + 1)} layers."
    }
    :snip => "The scissors clip {clipped_layers(puzzle)}."
    :open(fold) => {
      arms = segment_count(puzzle.fold_count() - fold)
      if fold == 0 { return "Fold 1 opens, and all {arms} segments are out." }
      "Fold {fold + 1} opens, making {arms} arms of {segment_count(fold)} layers."
    }
  }
}

fn clipped_layers(puzzle: Puzzle) -> Text {
  (skipped, layers) = (puzzle.snip.skipped, puzzle.snip.layers)
  total = segment_count(puzzle.fold_count())
  if skipped == 0 { return "{layers} of the {total} layers, on the left" }
  if skipped + layers == total { return "{layers} of the {total} layers, on the right" }
  "layers {skipped + 1} to {skipped + layers} of {total}, counted from the left"
}

pub fn letter(choice: Size) -> Text { "ABCD"[choice..choice + 1] }

// A shape, for someone who can't see it.
pub fn route(folds: [Turn]) -> Text {
  "From the pin, it turns {creases(folds).map(turn => turn.name).join(", ")}."
}

// Such as "no notches", or "1 notch".
pub fn notches(count: Size) -> Text {
  if count == 0 { "no notches" } else { count.with_noun("notch", "notches") }
}

// Such as "segment 5", or "layers 1, 2 and 3".
pub fn numbered(noun: Str, places: [Size]) -> Text {
  numbers = places.sorted().map(place => "{place + 1}")
  "{noun}{if places.size == 1 { "" } else { "s" }} {listed(numbers)}"
}

pub fn listed(items: [Text]) -> Text {
  require not items.is_empty()

  last = items.size - 1
  if last == 0 { items[0] } else { "{items[..last].join(", ")} and {items[last]}" }
}
