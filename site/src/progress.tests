import ./puzzle { deal }

// A round that has begun to unfold, with the right marks on the right shape or on a wrong one.
fn played(level: Level, seed: Size, has_right_shape: Bool) -> Round {
  var round = Round(deal(level, seed))
  answer = round.puzzle.answer()
  round.choose(if has_right_shape { answer } else { (answer + 1) % round.puzzle.choices.size })
  for segment in copy round.puzzle.strip.notches { round.toggle_mark(segment) }
  round.unfold()
  round
}

test "stars stop at three, and a miss ends the streak but not the best one" {
  var progress = Progress()
  for seed in [1, 2, 2] { progress.record(played(:whelp, seed, true)) }
  expect progress.stars_at(:whelp) == 2 and progress.level_after(:whelp) is none
  for seed in [3, 4] { progress.record(played(:whelp, seed, true)) }
  progress.record(played(:drake, 5, false))
  expect progress.stars_at(:whelp) == 3 and progress.stars_at(:drake) == 0
  expect progress.streak == 0 and progress.best_streak == 4
  expect progress.level_after(:whelp) == Level.drake
}

test "a second try can't score, even when its strip wasn't the last to be scored" {
  var round = played(:whelp, 1, false)
  round.advance(1_000_000)
  round.retry()
  round.choose(round.puzzle.answer())
  round.unfold()
  var progress = Progress()
  progress.record(round)
  expect round.phase == :unfolding and round.contradiction is none and progress == Progress()
}

test "the same seed at another level is another strip, and the last level leads nowhere" {
  var progress = Progress()
  progress.record(played(:whelp, 1, true))
  for seed in [1, 2, 3] { progress.record(played(:dragon, seed, true)) }
  expect progress.stars_at(:dragon) == 3 and progress.level_after(:dragon) is none
}

test "progress that an earlier visit saved is read as it was written" {
  text = `{"level":"drake","stars":{"whelp":2},"streak":1,"best_streak":4,"last_scored":"whelp-7"}`
  progress = json.decode<Progress>(text)
  expect progress.level == :drake and progress.stars_at(:whelp) == 2
  expect progress.streak == 1 and progress.best_streak == 4 and json.encode(progress) == text
}
