// Points and boxes on the screen, where y grows downward.

pub data Point { x: F64, y: F64 }

pub fn mix(from: F64, to: F64, share: F64) -> F64 { from + (to - from) * share }

pub fn Point.toward(self, other: Point, share: F64) -> Point {
  Point { x: mix(@x, other.x, share), y: mix(@y, other.y, share) }
}

// A heading is an angle in radians, clockwise from straight up.
pub fn Point.moved(self, heading: F64, distance: F64) -> Point {
  Point { x: @x + distance * heading.sin(), y: @y - distance * heading.cos() }
}

pub fn Point.distance_to(self, other: Point) -> F64 { (other.x - @x).hypot(other.y - @y) }

// The point as it's written in an SVG path.
pub fn Point.svg(self) -> Text { "{@x.to_fixed(1)},{@y.to_fixed(1)}" }

pub fn path_through(points: [Point]) -> Text { "M" + points.map(point => point.svg()).join(" ") }

pub data Bounds { low: Point, high: Point }

pub fn Bounds.around(points: [Point]) -> Bounds {
  var low = points[0], high = points[0]
  for point in points {
    low = Point { x: min(low.x, point.x), y: min(low.y, point.y) }
    high = Point { x: max(high.x, point.x), y: max(high.y, point.y) }
  }

  Bounds { low, high }
}

pub fn Bounds.toward(self, other: Bounds, share: F64) -> Bounds {
  Bounds { low: @low.toward(other.low, share), high: @high.toward(other.high, share) }
}

pub fn Bounds.joined(self, other: Bounds) -> Bounds {
  Bounds.around([@low, @high, other.low, other.high])
}

pub fn Bounds.center(self) -> Point { @low.toward(@high, 0.5) }

// Scales and moves a subject until it just fits in the middle of a frame.
pub data Camera { scale: F64, subject: Point, frame: Point }

pub fn Camera.fitting(subject: Bounds, frame: Bounds) -> Camera {
  // A flat strip has no width, so its `across` is infinite and its length decides.
  across = (frame.high.x - frame.low.x) / (subject.high.x - subject.low.x)
  down = (frame.high.y - frame.low.y) / (subject.high.y - subject.low.y)
  Camera { scale: min(across, down), subject: subject.center(), frame: frame.center() }
}

pub fn Camera.show(self, point: Point) -> Point {
  Point {
    x: @frame.x + (point.x - @subject.x) * @scale,
    y: @frame.y + (point.y - @subject.y) * @scale,
  }
}
