// Where the paper lies on the mat at any time.
import ./folding { FoldCount, Turn }
import ./geometry { Bounds, Camera, Point }
import ./pose { Bend, blend, folding_pose, unfolding_pose }
import ./stages { Strip }
import ./steps { Instant }
import ./track { Track }
import ./wall { Wall }

// The mat's drawing is this size, whatever the screen's.
pub const mat_width = 640.0
pub const mat_height = 520.0
pub const mat_view_box = "0 0 {mat_width} {mat_height}"

// The part of the mat that the paper's top edge stays within. It leaves more room to the right and
// below, where the paper's foot is.
const frame = Bounds {
  low: Point { x: 50.0, y: 36.0 },
  high: Point { x: mat_width - 60.0, y: mat_height - 52.0 },
}

// The scissors close at this point in their step.
pub const moment_of_cut = 0.55

pub data Scene { track: Track, wall: Wall }

pub fn scene_at(strip: Strip, instant: Instant) -> Scene {
  (from, to) = match instant.step {
    :fold(fold) => (folding_pose(strip.folds, fold), folding_pose(strip.folds, fold + 1))
    :snip => (unfolding_pose(strip.folds, 0), unfolding_pose(strip.folds, 0))
    :open(fold) => {
      opened = strip.folds.size - fold
      (unfolding_pose(strip.folds, opened - 1), unfolding_pose(strip.folds, opened))
    }
  }

  is_cut = match instant.step {
    :fold(_) => false
    :snip => instant.progress >= moment_of_cut
    :open(_) => true
  }

  scene_between(
    from,
    to,
    eased(instant.progress, 0.2, 1.0),
    if is_cut { strip.notches } else { [] },
  )
}

// "Fold your own" may have a thousand creases, so it cuts a long strip's into fewer pieces, each of
// which turns by up to this many radians.
//
// These aren't just for looks. The sentence about real paper goes by this same line, so changing
// them changes which strips get it. A long strip may just miss itself where a finer line wouldn't.
const fewest_creases_when_long = 100
const sharpest_when_short = 0.14
const sharpest_when_long = 0.8

pub fn opened_track(bends: [Bend]) -> Track {
  is_long = bends.size >= fewest_creases_when_long
  Track(bends, sharpest: if is_long { sharpest_when_long } else { sharpest_when_short })
}

pub fn opened_scene(bends: [Bend]) -> Scene {
  line = opened_track(bends)
  camera = Camera.fitting(line.bounds(), frame)
  track = line.seen_by(camera)
  Scene { wall: Wall(track, [], (0.65 * camera.scale).clamp(4.0, 28.0)), track }
}

// Rises smoothly from 0 to 1, as `progress` goes from `start` to `end`.
pub fn eased(progress: F64, start: F64, end: F64) -> F64 {
  share = ((progress - start) / (end - start)).clamp(0.0, 1.0)
  share * share * (3.0 - 2.0 * share)
}

fn scene_between(from: [Bend], to: [Bend], share: F64, notches: [Size]) -> Scene {
  bends = blend(from, to, share)
  moving = Track(bends)

  // The camera glides from one pose to the next, and only pulls back if the paper would swing out
  // of sight.
  subject = Track(from).bounds().toward(Track(to).bounds(), share).joined(moving.bounds())
  camera = Camera.fitting(subject, frame)
  track = moving.seen_by(camera)
  Scene { wall: Wall(track, notches, wall_height(bends, camera)), track }
}

// Tightly packed layers are drawn lower, so that they don't hide each other's notches.
fn wall_height(bends: [Bend], camera: Camera) -> F64 {
  tightest = bends.map(bend => bend.radius).min() else 1.0
  (2.4 * tightest * camera.scale).clamp(11.0, 28.0)
}
