// A flat drawing of an opened strip, such as someone might make in a notebook.
import math { pi }
import ./folding { Turn }
import ./geometry { Bounds, Camera, Point }
import ./pose { opened_pose }
import ./track { Track }

const segment_length = 32.0
const corner_radius = 0.42
const margin = 26.0
const enlarged_size = 190.0

// The distance from one line of the shape's grid to the next.
pub const pitch = segment_length * (1.0 + 2.0 * corner_radius)

// The track is centered on the origin.
pub data Sketch { track: Track, width: F64, height: F64 }

// A small shape gets more margin, so that it isn't blown up to fill its box.
pub fn Sketch.new(folds: [Turn], least_size: F64 = 290.0) -> Sketch {
  at_scale(Track(opened_pose(folds, corner_radius), sharpest: 0.3), segment_length, least_size)
}

// A small shape gets longer segments, so that it fills its box while its labels keep their size.
pub fn Sketch.enlarged(folds: [Turn]) -> Sketch {
  line = Track(opened_pose(folds, corner_radius))
  Bounds { low, high } = line.bounds()
  at_scale(line, max(segment_length, enlarged_size / max(high.x - low.x, high.y - low.y)), 0.0)
}

fn at_scale(line: Track, scale: F64, least_size: F64) -> Sketch {
  origin = Point { x: 0.0, y: 0.0 }
  track = line.seen_by(Camera { scale, subject: line.bounds().center(), frame: origin })
  corner = track.bounds().high
  Sketch {
    track,
    width: max(2.0 * (corner.x + margin), least_size),
    height: max(2.0 * (corner.y + margin), least_size),
  }
}

pub fn Sketch.view_box(self) -> Text { "{-@width / 2.0} {-@height / 2.0} {@width} {@height}" }

// The pin stands a little back from the strip's end, to leave room for a mark on the first segment.
pub fn Sketch.pin(self) -> Point { @track.along(0, 0.0).moved(pi, 0.18 * segment_length) }

// A place for a label, off the middle of a segment. The side alternates, so that a square of the
// grid never has more than two, and those are across from each other. The strip runs opposite ways
// there, so moving both `back` along it takes them apart.
pub fn Sketch.beside(self, segment: Size, distance: F64, back: F64 = 0.0) -> Point {
  (start, middle) = (@track.along(segment, 0.0), @track.middle(segment))
  heading = (middle.x - start.x).atan2(start.y - middle.y)
  middle
    .moved(heading, -back)
    .moved(heading + pi / 2.0, if segment % 2 == 0 { distance } else { -distance })
}
