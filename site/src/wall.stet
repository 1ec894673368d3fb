// The strip as a wall of paper that stands on the mat, ready to draw.
import math { pi, tau }
import ./geometry { Point, path_through }
import ./track { Track }

// The paper is seen from a little to one side, so its foot lies this way from its top edge.
pub const slant = 0.78 * pi

const light_from = 1.3 * pi
const shade_count = 20

// Which side of the paper shows, and how well it's lit, from 0 to 1.
pub data Shade { is_front: Bool, light: F64 }

// All the paper that has one shade, as an SVG path along its top edge.
pub data Face { key id: Size, shade: Shade, path: Text }

// A notch is a V that's cut down from the top edge, between `from` and `to`.
pub data Notch { key segment: Size, from: Point, to: Point, shade: Shade }

// `edge` and `faces` leave a gap for each notch, and `outline` doesn't.
pub data Wall { height: F64, outline: Text, edge: Text, faces: List<Face>, notches: List<Notch> }

pub fn Wall.new(track: Track, notched: [Size], height: F64) -> Wall {
  notches = notched.sorted().map(segment => notch_in(track, segment, height))
  runs = runs_between(track, notches)
  Wall {
    height,
    outline: path_through(track.points),
    edge: runs.map(run => path_through(run)).join(""),
    faces: faces_of(runs),
    notches,
  }
}

fn notch_in(track: Track, segment: Size, height: F64) -> Notch {
  length = track.along(segment, 0.0).distance_to(track.along(segment, 1.0))
  reach = min(0.3, (6.0 + 0.45 * height) / length)
  (from, to) = (track.along(segment, 0.5 - reach), track.along(segment, 0.5 + reach))
  Notch { segment, from, to, shade: shade_of(direction(from, to)) }
}

// The unbroken parts of the top edge.
fn runs_between(track: Track, notches: [Notch]) -> List<List<Point>> {
  var runs = List<List<Point>>(), start = track.points[0], first = 0
  for notch in notches {
    runs.push(with_ends(track.stretch(first, notch.segment), start, notch.from))
    start = notch.to
    first = notch.segment
  }

  last = track.segment_count() - 1
  runs.push(with_ends(track.stretch(first, last), start, track.along(last, 1.0)))
  runs
}

fn with_ends(points: [Point], start: Point, end: Point) -> List<Point> {
  [start] + points[1..points.size - 1] + [end]
}

fn faces_of(runs: [List<Point>]) -> List<Face> {
  var faces = List.filled_by(shade_count, id => Face { id, shade: shade_of(id), path: "" })
  for run in runs {
    var previous: Size? = none
    for i in 1..run.size {
      id = direction(run[i - 1], run[i])
      if previous != id { faces[id].path.add("M{run[i - 1].svg()}") }
      faces[id].path.add(" {run[i].svg()}")
      previous = id
    }
  }

  faces.filter(face => not face.path.is_empty())
}

// The nearest of `shade_count` headings.
fn direction(from: Point, to: Point) -> Size {
  heading = (to.x - from.x).atan2(from.y - to.y)
  (heading / tau * F64(shade_count)).round().to_int_clamped().floor_mod(shade_count)
}

// The paper's front is on the right of someone who walks it from the pin.
fn shade_of(direction: Size) -> Shade {
  right = F64(direction) / F64(shade_count) * tau + pi / 2.0
  is_front = (right - slant).cos() > 0.0
  facing = if is_front { right } else { right + pi }
  Shade { is_front, light: 0.5 + 0.5 * (facing - light_from).cos() }
}

const notch_depth = 0.75

pub fn Notch.middle(self) -> Point { @from.toward(@to, 0.5) }

pub fn Notch.outline(self, height: F64) -> Text {
  path_through([@from, @middle().moved(slant, notch_depth * height), @to])
}

// The paper that's left on each side of the V, at this share of the way down the wall.
pub fn Notch.sides(self, depth: F64) -> Text {
  share = min(depth / notch_depth, 1.0)
  path_through([@from, @from.toward(@middle(), share)])
    + path_through([@to, @to.toward(@middle(), share)])
}
