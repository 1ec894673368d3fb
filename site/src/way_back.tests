import ./puzzle { deal }

fn waiting(seed: Size, has_shape: Bool) -> Round {
  var round = Round(deal(:whelp, seed))
  if has_shape { round.choose(0) }
  round
}

test "the strip that was left last is offered, unless only the one before has a shape chosen" {
  (first, second, offered) =
    each((false, false, 2), (false, true, 2), (true, true, 2), (true, false, 1))
  var way_back = WayBack()
  way_back.leave(waiting(1, first))
  way_back.leave(waiting(2, second))
  expect way_back.go_back()?.puzzle == deal(:whelp, offered)
  expect way_back.go_back() is none
}

test "a strip that has been unfolded is offered only after Try again, as a second try" {
  var round = waiting(2, true), way_back = WayBack()
  for segment in [5, 1, 2] { round.toggle_mark(segment) }
  round.unfold()
  way_back.leave(round)
  round.advance(1_000_000)
  way_back.leave(round)
  expect not way_back.is_offered()
  round.retry()
  way_back.leave(round)
  back = way_back.go_back() else panic("it was waiting")
  expect back.marks == [5, 1, 2] and not back.is_first_try
}

test "the offer ends just when a newer strip has a shape chosen" (has_shape: Bool) {
  var way_back = WayBack()
  way_back.leave(waiting(1, true))
  way_back.end_if_chosen(waiting(2, has_shape))
  expect way_back.is_offered() == not has_shape
}
