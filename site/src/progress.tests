// A round that has begun to unfold, with the right marks on the right shape or on a wrong one.
fn played(level: Level, seed: Size, has_right_shape: Bool) -> Round {
  var round = Round(deal(level, seed))
  answer = round.puzzle.answer()
  round.choose(if has_right_shape { answer } else { (answer + 1) % round.puzzle.choices.size })
  for segment in copy round.puzzle.strip.notches { round.toggle_mark(segment) }
  round.unfold()
  round
}

test "stars stop at three, and a miss ends the streak but not the best one" {
  var progress = Progress()
  for seed in [1, 2, 2] { progress.record(played(:whelp, seed, true)) }
  expect progress.stars_at(:whelp) == 2 and progress.level_after(:whelp) is none
  for seed in [3, 4] { progress.record(played(:whelp, seed, true)) }
  progress.record(played(:drake, 5, false))
  expect progress.stars_at(:whelp) == 3 and progress.stars_at(:drake) == 0
  expect progress.streak == 0 and progress.best_streak == 4
  expect progress.level_after(:whelp) == Level.drake
}

test "a second try can't score, even when its strip wasn't the last to be scored" {
  var round = played(:whelp, 1, false)
  round.advance(1_000_000)
  round.retry()
  round.choose(round.puzzle.answer())
  round.unfold()
  var progress = Progress()
  progress.record(round)
  expect round.phase == :unfolding and round.contradiction is none and progress == Progress()
}

test "the same seed at another level is another strip, and the last level leads nowhere" {
  var progress = Progress()
  progress.record(played(:whelp, 1, true))
  for seed in [1, 2, 3] { progress.record(played(:dragon, seed, true)) }
  expect progress.stars_at(:dragon) == 3 and progress.level_after(:dragon) is none
}

test "progress that an earlier visit saved is read as it was written" {
  text = `{"level":"drake","stars":{"whelp":2},"streak":1,"best_streak":4,"last_scored":"whelp-7"}`
  progress = json.decode<Progress>(text)
  expect progress.level == :drake and progress.stars_at(:whelp) == 2
  expect progress.streak == 1 and progress.best_streak == 4
  expect json.encode(progress) == text.replace(`"last_scored"`, `"tried":[],"last_scored"`)
}

test "the strip that an older save scored last stays tried, along with those played since" {
  var progress = json.decode<Progress>(`{"streak":1,"best_streak":1,"last_scored":"whelp-7"}`)
  progress.record(played(:whelp, 8, true))
  progress = json.decode<Progress>(json.encode(progress))
  for seed in [7, 8] { progress.record(played(:whelp, seed, each(true, false))) }
  expect progress.streak == 2 and progress.stars_at(:whelp) == 1
}

test "a new deal passes over the strips that have been tried, and no others" {
  var progress = Progress()
  for seed in [4, 5, 7] { progress.record(played(:whelp, seed, seed != 5)) }
  expect [3, 4, 5, 6, 7].map(seed => progress.deal_untried(:whelp, seed).seed) == [3, 6, 6, 6, 8]
  expect progress.deal_untried(:drake, 4) == deal(:drake, 4)
}

test "a strip whose first try was given up can neither score nor end the streak" {
  var progress = Progress()
  progress.record(played(:whelp, 2, true))
  progress.give_up_first_try(deal(:dragon, 1))
  progress.record(played(:dragon, 1, each(true, false)))
  expect progress.stars_at(:dragon) == 0 and progress.streak == 1 and progress.best_streak == 1
}
