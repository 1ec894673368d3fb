// What's remembered between visits. Only the first try at a strip counts.
import json { Json }
import ./puzzle { Level }

pub const most_stars = 3

pub type Stars = Int where 0 <= it <= most_stars

pub data Progress {
  level: Level = :hatchling,

  // These are kept by the level's name.
  stars: Map<Text, Stars> = Map(),
  streak: Size = 0,
  best_streak: Size = 0,

  // A link can be opened again, but its strip shouldn't score each time.
  last_scored: Text = "",
}

Progress is Json

pub fn Progress.stars_at(self, level: Level) -> Stars { @stars.get(level.name) else 0 }

pub fn Progress.record(edit self, level: Level, code: Str, is_right: Bool) {
  // A miss ends the streak, but never takes away what was earned.
  claim every other: Level { @stars_at(other) >= old @stars_at(other) }
  claim @best_streak >= old @best_streak

  if code == @last_scored { return }
  @last_scored = code
  @streak = if is_right { @streak + 1 } else { 0 }
  @best_streak = max(@best_streak, @streak)
  if is_right { @stars[level.name] = min(@stars_at(level) + 1, most_stars) }
}

// The level to move up to, once this one has all its stars.
pub fn Progress.level_after(self, level: Level) -> Level? {
  if @stars_at(level) < most_stars { none } else { Level.all.get(Int(level) + 1) }
}

test "stars stop at three, and a miss ends the streak but not the best one" {
  var progress = Progress {}
  for code in ["a", "b", "b"] { progress.record(:whelp, code, true) }
  expect progress.stars_at(:whelp) == 2 and progress.level_after(:whelp) is none
  for code in ["c", "d"] { progress.record(:whelp, code, true) }
  progress.record(:drake, "e", false)
  expect progress.stars_at(:whelp) == 3 and progress.stars_at(:drake) == 0
  expect progress.streak == 0 and progress.best_streak == 4
  expect progress.level_after(:whelp) == Level.drake
}
