import ./choices { Mistake }
import ./puzzle { Level, deal }

const forever = 1_000_000

// A round of three folds, with the right marks and the shape that these mistakes lead to.
fn predicting(mistakes: [Mistake]) -> Round {
  for seed in 0..100 {
    var round = Round(deal(:whelp, seed))
    round.choose(round.puzzle.choices.find_where(it => it.mistakes == mistakes) else continue)
    for segment in copy round.puzzle.strip.notches { round.toggle_mark(segment) }
    return round
  }

  panic("no puzzle offers those mistakes")
}

test "a right prediction opens the whole strip" {
  var round = predicting([])
  round.unfold()
  round.advance(2999)
  expect round.phase == :unfolding and not round.is_solved()
  round.advance(forever)
  expect round.is_solved() and round.clock == 7000
}

test "a wrong one stops at its fold, until the rest is asked for" {
  var round = predicting([:reversed(1)])
  round.unfold()
  round.advance(forever)
  expect round.phase == :judged and not round.is_solved() and round.clock == 6000
  round.play(forever, forever)
  expect round.clock == 6000
  round.show_answer()
  round.advance(forever)
  expect round.clock == 7000 and not round.is_solved()
}

test "a second try closes the packet, and keeps the prediction to mend" {
  var round = predicting([:mirrored])
  before = copy round
  round.unfold()
  round.advance(forever)
  round.retry()
  expect round.clock == 4000 and round.can_unfold() and not round.is_first_try
  expect round.prediction() == before.prediction()
}

test "a mark is taken back by pressing it again, and an extra one moves the oldest" {
  var round = Round(
    List.filled_by(9, seed => deal(:whelp, seed)).first_where(it => it.snip.layers == 2)
      else panic("none")
  )
  for segment in [1, 5, 6] { round.toggle_mark(segment) }
  expect round.marks == [5, 6]
  round.toggle_mark(5)
  expect round.marks == [6] and round.marks_left() == 1
}

test "a working opens one fold for each answer, and gives the prediction back as it was" {
  var round = predicting([:mirrored])
  before = copy round
  round.work_it_out()
  round.open_fold()
  round.play(forever, forever)
  expect round.clock == 4000 and not round.is_first_try
  round.choose_turn(:left)
  round.play(0, 0)
  round.open_fold()
  round.advance(999)
  expect round.clock == 4999 and round.is_opening()
  round.advance(forever)
  round.go_on()
  round.play(forever, forever)
  expect round.clock == 5000 and round.working()?.opened == 1
  round.back_to_predicting()
  expect round.clock == 4000 and round.can_unfold() and round.prediction() == before.prediction()
}

type Move =
  | choose(u8)
  | mark(u8)
  | unfold
  | advance(u16)
  | play(u16, u16)
  | show_answer
  | retry
  | work_it_out
  | choose_turn(Turn)
  | move_notch(u8)
  | open_fold
  | go_on
  | back_to_predicting

test "no moves change a prediction that's being judged, or is set aside" (
  level: Level,
  seed: Size,
  moves: List<Move>,
) {
  var round = Round(deal(level, seed))
  for move in moves {
    before = copy round
    match move {
      :choose(choice) => round.choose(choice % 5)
      :mark(segment) => round.toggle_mark(segment % 33)
      :unfold => round.unfold()
      :advance(ticks) => round.advance(ticks)
      :play(from, to) => round.play(from, to)
      :show_answer => round.show_answer()
      :retry => round.retry()
      :work_it_out => round.work_it_out()
      :choose_turn(turn) => round.choose_turn(turn)
      :move_notch(arm) => round.move_notch(arm % 33)
      :open_fold => round.open_fold()
      :go_on => round.go_on()
      :back_to_predicting => round.back_to_predicting()
    }

    expect Set.of(round.marks).size == round.marks.size
    if before.phase != :predicting { expect round.prediction() == before.prediction() }
  }
}
