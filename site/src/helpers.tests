import ./folding { Turn }

// Reads turns that are written like "LLR".
pub fn turns(written: Str) -> List<Turn> {
  written.bytes.map(letter => if letter == 'L' { Turn.left } else { Turn.right })
}

pub fn letters(folds: [Turn]) -> Text {
  folds.map(turn => if turn == :left { "L" } else { "R" }).join("")
}

// Every order of `fewest` to `most` folds.
pub fn fold_orders(fewest: Int, most: Int) -> List<List<Turn>> {
  var orders = List<List<Turn>>()
  for count in fewest..=most {
    for bits in 0..(1 << count) {
      orders.push(List.filled_by(count, i => if (bits >> i) % 2 == 0 {
        Turn.left
      } else {
        Turn.right
      }))
    }
  }

  orders
}
