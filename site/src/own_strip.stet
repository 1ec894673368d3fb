// The state of "Fold your own": a strip with any folds that someone likes, shown already opened.
import math { pi }
import ./crossing { crosses_itself }
import ./folding { Turn, most_folds }
import ./pose { Bend, morph, opened_pose }
import ./scene { eased, opened_track }

// Like the line's own constants in scene.stet, this helps to decide which strips cross themselves.
const corner_radius = 0.3

const change_milliseconds = 900.0

pub var folds: List<Turn> = List.filled(8, Turn.left)

// How often the folds have been set, even to what they were.
pub var times_refolded = 0

// The angle inside each crease, so that 180 is flat.
pub var degrees = 90

// After a change to the folds, the paper glides from the way it was.
var previous: List<Bend> = []
var progress = 1.0

live target = opened_pose(@folds, corner_radius, angle: pi - F64(@degrees).to_radians())

pub live bends = if @progress < 1.0 {
  morph(@previous, @target, eased(@progress, 0.0, 1.0))
} else {
  @target
}

// This is about where the paper comes to rest, since any strip may cross itself on the way there.
pub live is_impossible = crosses_itself(opened_track(@target).points)

pub live can_fold = @folds.size < most_folds

pub fn open_to(angle: Int) { @degrees = angle }

pub fn refold(take turns: List<Turn>) {
  @previous = @bends
  @folds = turns
  @times_refolded += 1
  @progress = if Window.matches_media("(prefers-reduced-motion: reduce)") { 1.0 } else { 0.0 }
}

pub fn add_fold(turn: Turn) {
  if @can_fold { refold(@folds + [turn]) }
}

pub fn undo_fold() { refold(@folds[..max(@folds.size - 1, 0)]) }

pub fn reverse_fold(fold: Size) {
  var turns = copy @folds
  turns[fold] = turns[fold].opposite()
  refold(turns)
}

task glide {
  run while @progress < 1.0

  var last_frame = await Window.next_frame()
  loop {
    now = await Window.next_frame()
    @progress = min(@progress + (now - last_frame) / change_milliseconds, 1.0)
    last_frame = now
  }
}
