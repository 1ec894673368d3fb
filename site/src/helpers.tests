import ./folding { Turn }

// Reads turns that are written like "LLR".
pub fn turns(letters: Str) -> List<Turn> {
  letters.bytes.map(letter => if letter == 'L' { Turn.left } else { Turn.right })
}

// Every order of `fewest` to `most` folds.
pub fn fold_orders(fewest: Int, most: Int) -> List<List<Turn>> {
  var orders = List<List<Turn>>()
  for count in fewest..=most {
    for bits in 0..(1 << count) {
      orders.push(List.filled_by(count, i => if (bits >> i) % 2 == 0 {
        Turn.left
      } else {
        Turn.right
      }))
    }
  }

  orders
}
