import ./choices { Mistake }
import ./puzzle { Level, deal }

const forever = 1_000_000

// A round of three folds, with the right marks and the shape that this mistake leads to.
fn predicting(mistake: Mistake?) -> Round {
  for seed in 0..100 {
    var round = Round(deal(:whelp, seed))
    round.choose(round.puzzle.choices.find_where(choice => choice.mistake == mistake) else continue)
    for segment in copy round.puzzle.strip.notches { round.toggle_mark(segment) }
    return round
  }

  panic("no puzzle offers that mistake")
}

test "a right prediction opens the whole strip" {
  var round = predicting(none)
  round.unfold()
  round.advance(2999)
  expect round.phase == :unfolding and not round.is_solved()
  round.advance(forever)
  expect round.is_solved() and round.clock == 7000
}

test "a wrong one stops at its fold, until the rest is asked for" {
  var round = predicting(:reversed(1))
  round.unfold()
  round.advance(forever)
  expect round.phase == :judged and not round.is_solved() and round.clock == 6000
  round.play(forever, forever)
  expect round.clock == 6000
  round.show_answer()
  round.advance(forever)
  expect round.clock == 7000 and not round.is_solved()
}

test "a second try closes the packet, and keeps the prediction to mend" {
  var round = predicting(:mirrored)
  before = copy round
  round.unfold()
  round.advance(forever)
  round.retry()
  expect round.clock == 4000 and round.can_unfold() and not round.is_first_try
  expect round.prediction() == before.prediction()
}

test "a mark is taken back by pressing it again, and an extra one moves the oldest" {
  var round = Round(
    List.filled_by(9, seed => deal(:whelp, seed)).first_where(it => it.snip.layers == 2)
      else panic("none")
  )
  for segment in [1, 5, 6] { round.toggle_mark(segment) }
  expect round.marks == [5, 6]
  round.toggle_mark(5)
  expect round.marks == [6] and round.marks_left() == 1
}

type Move = choose(u8) | mark(u8) | unfold | advance(u16) | play(u16, u16) | show_answer | retry

test "no moves change a prediction that's being judged" (
  level: Level,
  seed: Size,
  moves: List<Move>,
) {
  var round = Round(deal(level, seed))
  for move in moves {
    before = copy round
    match move {
      :choose(choice) => round.choose(choice % 5)
      :mark(segment) => round.toggle_mark(segment % 33)
      :unfold => round.unfold()
      :advance(ticks) => round.advance(ticks)
      :play(from, to) => round.play(from, to)
      :show_answer => round.show_answer()
      :retry => round.retry()
    }

    expect Set.of(round.marks).size == round.marks.size
    if before.phase != :predicting { expect round.prediction() == before.prediction() }
  }
}
