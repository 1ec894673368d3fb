// The line that a bent strip makes, found by walking it from the pin.
import ./geometry { Bounds, Camera, Point }
import ./pose { Bend }

// Segment number i runs from the point at `starts[i]` to the next. The points between two segments
// go round a crease.
pub type Track { pub readonly points: List<Point>, starts: List<Size> }

// Each crease is cut into straight pieces, which turn by no more than `sharpest` radians.
pub fn Track.new(bends: [Bend], sharpest: F64 = 0.14) -> Track {
  var at = Point { x: 0.0, y: -1.0 }, heading = 0.0
  var track = Track { points: [Point { x: 0.0, y: 0.0 }, at], starts: [0] }
  for bend in bends {
    pieces = (bend.angle.abs() / sharpest).ceil().to_int_clamped(0, 100)
    for _ in 0..pieces {
      angle = bend.angle / F64(pieces)
      at = at.moved(heading + angle / 2.0, 2.0 * bend.radius * (angle / 2.0).sin().abs())
      heading += angle
      track.points.push(at)
    }

    track.starts.push(track.points.size - 1)
    at = at.moved(heading, 1.0)
    track.points.push(at)
  }

  track
}

pub fn Track.segment_count(self) -> Size { @starts.size }
pub fn Track.bounds(self) -> Bounds { Bounds.around(@points) }

pub fn Track.seen_by(self, camera: Camera) -> Track {
  Track { points: @points.map(point => camera.show(point)), starts: @starts }
}

// The point that's this share of the way along a segment.
pub fn Track.along(self, segment: Size, share: F64) -> Point {
  @points[@starts[segment]].toward(@points[@starts[segment] + 1], share)
}

pub fn Track.middle(self, segment: Size) -> Point { @along(segment, 0.5) }

// The points from the end of one segment, round the crease, to the start of the next.
pub fn Track.crease(self, crease: Size) -> [Point] {
  @points[@starts[crease] + 1..@starts[crease + 1] + 1]
}

// The points from the start of one segment to the end of another.
pub fn Track.stretch(self, first: Size, last: Size) -> [Point] {
  @points[@starts[first]..@starts[last] + 2]
}
