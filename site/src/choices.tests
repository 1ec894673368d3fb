import ./helpers { fold_orders, turns }

expect misremembered(turns("LLRL"), :reversed(1)) == turns("LRRL")
expect misremembered(turns("LLRL"), :swapped(2)) == turns("LLLR")
expect misremembered(turns("LLRR"), :backward) == turns("RRLL")
expect misremembered(turns("LLRL"), :mirrored) == turns("RRLR")

test "reversing the first fold only turns the answer around, so it's never offered" {
  for folds in fold_orders(1, 6) { expect wrong_choices(folds, [:reversed(0)]).is_empty() }
}

test "two folds leave one wrong shape, and more leave at least three" {
  for folds in fold_orders(2, 6) {
    count = wrong_choices(folds, plausible_mistakes(folds.size)).size
    expect if folds.size == 2 { count == 1 } else { count >= 3 }
  }
}

// The middles of a shape's segments on a grid, moved into the corner. This is all that an eye has
// to go on, since it has no ends and no direction.
fn picture(shape: [Turn], quarter_turns: Int) -> List<(Int, Int)> {
  var x = 0, y = 0, heading = quarter_turns, middles = List<(Int, Int)>()
  for i in 0..=shape.size {
    (dx, dy) = [(0, 1), (1, 0), (0, -1), (-1, 0)][heading.floor_mod(4)]
    middles.push((2 * x + dx, 2 * y + dy))
    x += dx
    y += dy
    heading += if shape.get(i) == some(Turn.left) { -1 } else { 1 }
  }

  (left, top) = middles.min() else panic("a shape has a segment")
  middles.map(middle => (middle.0 - left, middle.1 - top)).sorted()
}

test "two shapes count as the same just when one's picture can be turned into the other's" {
  for count in 1..=5 {
    shapes = fold_orders(count, count).map(folds => creases(folds))
    for a in shapes {
      views = List.filled_by(4, quarter_turns => picture(a, quarter_turns))
      for b in shapes { expect is_same_shape(a, b) == views.has(picture(b, 0)) }
    }
  }
}
