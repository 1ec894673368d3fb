// What's remembered between visits. Only the first try at a strip counts.
import json { Json }
import ./puzzle { Level, Puzzle, deal }
import ./round { Round, is_right }

pub const most_stars = 3

pub type Stars = Int where 0 <= it <= most_stars

pub type Progress {
  pub readonly level: Level = :hatchling,

  // These are kept by the level's name.
  stars: Map<Text, Stars> = Map(),
  pub readonly streak: Size = 0,
  pub readonly best_streak: Size = 0,

  // The codes of the strips that have had their first try, since a link can be opened again.
  tried: Set<Text> = Set(),

  // Older saves name just one such strip, here.
  last_scored: Text = "",
}
  // Nothing but a round's result changes the score.
  claim every method except [record, give_up_first_try] {
    identical(self, Progress { ..old self, level: @level })
  }
  claim every method except [record] {
    identical(@stars, old @stars) and @streak == old @streak and @best_streak == old @best_streak
  }
  // A strip that has had its first try never gets another, whatever is played in between.
  claim every method {
    every puzzle: Puzzle {
      if (old self).has_tried(puzzle) { @has_tried(puzzle) }
    }
  }

pub Progress is Json

pub fn Progress.new() -> Progress { Progress {} }

pub fn Progress.stars_at(self, level: Level) -> Stars { @stars.get(level.name) else 0 }

pub fn Progress.has_tried(self, puzzle: Puzzle) -> Bool {
  @tried.has(puzzle.code()) or puzzle.code() == @last_scored
}

// The first strip from this seed on that can still score.
pub fn Progress.deal_untried(self, level: Level, seed: Size) -> Puzzle {
  claim result.level == level and not @has_tried(result)

  var puzzle = deal(level, seed)
  while @has_tried(puzzle) { puzzle = deal(level, puzzle.seed + 1) }
  puzzle
}

pub fn Progress.move_to(edit self, level: Level) { @level = level }

// Working a strip out uses up its first try, and is neither a success nor a miss.
pub fn Progress.give_up_first_try(edit self, puzzle: Puzzle) {
  claim @has_tried(puzzle) and identical(self, Progress { ..old self, tried: @tried })
  claim every other: Puzzle {
    if other.code() != puzzle.code() { @has_tried(other) == (old self).has_tried(other) }
  }

  @tried.add(puzzle.code())
}

// Scores a round that has just begun to unfold.
pub fn Progress.record(edit self, round: Round) {
  spec counts =
    round.phase == :unfolding and round.is_first_try and not (old self).has_tried(round.puzzle)
  spec is_earned = counts and is_right(round.puzzle, round.choice, round.marks)

  // A second try changes nothing, even if it's made by opening the strip again.
  claim if counts { @has_tried(round.puzzle) } else { identical(self, old self) }

  // No other strip loses its first try.
  claim every other: Puzzle {
    if other.code() != round.puzzle.code() { @has_tried(other) == (old self).has_tried(other) }
  }

  // A right first try earns one star, at its own level, and adds one to the streak. A miss ends it.
  claim every level: Level {
    earned = if is_earned and level == round.puzzle.level { 1 } else { 0 }
    @stars_at(level) == min(old @stars_at(level) + earned, most_stars)
  }

  claim if counts {
    @streak == (if is_earned { old @streak + 1 } else { 0 })
      and @best_streak == max(old @best_streak, @streak)
  }

  // Nothing that was earned is ever taken away, and a wrong prediction never gains anything.
  claim every other: Level { @stars_at(other) >= old @stars_at(other) }
  claim @best_streak >= old @best_streak
  claim if not is_right(round.puzzle, round.choice, round.marks) {
    identical(@stars, old @stars) and @streak <= old @streak and @best_streak == old @best_streak
  }

  if round.phase != :unfolding or not round.is_first_try or @has_tried(round.puzzle) { return }
  @tried.add(round.puzzle.code())
  level = round.puzzle.level
  is_passed = round.contradiction is none
  @streak = if is_passed { @streak + 1 } else { 0 }
  @best_streak = max(@best_streak, @streak)
  if is_passed { @stars[level.name] = min(@stars_at(level) + 1, most_stars) }
}

// The level to move up to, once this one has all its stars.
pub fn Progress.level_after(self, level: Level) -> Level? {
  if @stars_at(level) < most_stars { none } else { Level.all.get(Int(level) + 1) }
}
