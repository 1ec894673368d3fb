import ./helpers { turns }

fn landing(segments: List<Size>) -> Text {
  where_notches_land(Strip { folds: turns("LLRL"), notches: segments })
}

test landing {
  [4]           => "Counting from the pin, the notch is in segment 5."
  [15, 0]       => "Counting from the pin, the notches are in segments 1 and 16."
  [9, 1, 14, 6] => "Counting from the pin, the notches are in segments 2, 7, 10 and 15."
}

expect supposition(turns("LLRL"), [:reversed(2)]) == "fold 3 had gone left"
expect supposition(turns("LLRL"), [:reversed(3)]) == "fold 4 had gone right"
expect supposition(turns("LLRL"), [:swapped(2)]) == "folds 3 and 4 had changed places"

// A reversed fold is named by the way that it ends up, after whatever came before.
fn supposing(mistakes: List<Mistake>) -> Text { supposition(turns("LLRL"), mistakes) }

test supposing {
  [:mirrored, :reversed(3)]   => "every fold had gone the other way, and then fold 4 had gone left"
  [:reversed(3), :mirrored]   => "fold 4 had gone right, and then every fold had gone the other way"
  [:swapped(1), :reversed(2)] => "folds 2 and 3 had changed places, and then fold 3 had gone right"
}
