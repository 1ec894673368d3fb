// Whether the line that a strip makes runs into itself.
import ./geometry { Bounds, Point }

// At 60° the strip passes through itself by lying exactly along itself for a while, and rounding
// mustn't decide that. So paper that's this close, in segments, counts as being in the same place.
const tolerance = 1e-9

// The straight piece that ends at the point numbered `index`.
data Piece { index: Size, from: Point, to: Point, bounds: Bounds }

// There may be 3,000 pieces for each move of the slider. So this goes down the screen, and only
// compares those that are level with each other.
pub fn crosses_itself(points: [Point]) -> Bool {
  var pieces = List<Piece>()
  for index in 1..points.size {
    (from, to) = (points[index - 1], points[index])
    pieces.push(Piece { index, from, to, bounds: Bounds.around([from, to]) })
  }

  pieces.sort_by(piece => piece.bounds.low.y)
  for place, piece in pieces {
    for later in place + 1..pieces.size {
      other = pieces[later]
      if other.bounds.low.y > piece.bounds.high.y + tolerance { break }
      if piece.meets(other) { return true }
    }
  }

  false
}

// The two are known to be level. Neighbors are joined, which doesn't count.
fn Piece.meets(self, other: Piece) -> Bool {
  @bounds.low.x <= other.bounds.high.x + tolerance
    and other.bounds.low.x <= @bounds.high.x + tolerance
    and (@index - other.index).abs() > 1
    and not @has_to_one_side(other)
    and not other.has_to_one_side(self)
}

fn Piece.has_to_one_side(self, other: Piece) -> Bool {
  (start, end) = (@offset(other.from), @offset(other.to))
  min(start, end) > tolerance or max(start, end) < -tolerance
}

// How far a point is to the right of this piece's line.
fn Piece.offset(self, point: Point) -> F64 {
  ((@to.x - @from.x) * (point.y - @from.y) - (@to.y - @from.y) * (point.x - @from.x))
    / @from.distance_to(@to)
}
