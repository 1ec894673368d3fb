import ./helpers { turns }
import ./puzzle { Level, deal }

fn landing(segments: List<Size>) -> Text {
  where_notches_land(Strip { folds: turns("LLRL"), notches: segments })
}

test landing {
  [4]           => "Counting from the pin, the notch is in segment 5."
  [15, 0]       => "Counting from the pin, the notches are in segments 1 and 16."
  [9, 1, 14, 6] => "Counting from the pin, the notches are in segments 2, 7, 10 and 15."
}

expect supposition(turns("LLRL"), [:reversed(2)]) == "fold 3 had gone left"
expect supposition(turns("LLRL"), [:reversed(3)]) == "fold 4 had gone right"
expect supposition(turns("LLRL"), [:swapped(2)]) == "folds 3 and 4 had changed places"

// A reversed fold is named by the way that it ends up, after whatever came before.
fn supposing(mistakes: List<Mistake>) -> Text { supposition(turns("LLRL"), mistakes) }

test supposing {
  [:mirrored, :reversed(3)]   => "every fold had gone the other way, and then fold 4 had gone left"
  [:reversed(3), :mirrored]   => "fold 4 had gone right, and then every fold had gone the other way"
  [:swapped(1), :reversed(2)] => "folds 2 and 3 had changed places, and then fold 3 had gone right"
}

// The folds that someone would end up with, who had only the sentence to go by.
fn as_told(real: [Turn], sentence: Str) -> List<Turn> {
  var folds: List<Turn> = real
  for part in sentence.split_text(", and then ") {
    match part.words().list() {
      ["fold", number, "had", "gone", way] => {
        folds[place(number)] = Turn.from_name(way) else panic("{way} isn't a way")
      }
      ["folds", one, "and", other, "had", "changed", "places"] =>
        folds.swap(place(one), place(other))
      else => match part {
        "the folds had been made in the opposite order" => folds.reverse()
        "every fold had gone the other way" => folds = folds.map(turn => turn.opposite())
        else => panic("{part} isn't a mistake")
      }
    }
  }

  folds
}

fn place(number: Str) -> Size { (number.to_int() else panic("{number} isn't a number")) - 1 }

test "doing what's said of a wrong shape makes just that shape" {
  level = each(Level.all)
  for seed in 0..1000 {
    puzzle = deal(level, seed)
    real = puzzle.strip.folds
    for choice in puzzle.choices {
      if choice.folds == real { continue }
      expect as_told(real, supposition(real, choice.mistakes)) == choice.folds
    }
  }
}
