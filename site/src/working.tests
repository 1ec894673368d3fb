import ./puzzle { deal }

// Answers with a turn, and by moving a notch from each of these arms.
fn answer(edit working: Working, turn: Turn, moved: [Size]) -> Contradiction? {
  working.go_on()
  working.choose_turn(turn)
  for arm in moved { working.move_notch(arm) }
  working.open()
  expect working.miss() is none
  working.check()
  working.miss()
}

test "right answers are counted, and there's no going on from the last" {
  var working = Working(deal(:whelp, 2).strip)
  expect answer(edit working, :right, [0, 0, 0]) is none
  expect answer(edit working, :left, [1, 1]) is none and not working.is_finished()
  expect answer(edit working, :right, [2]) is none
  working.go_on()
  expect working.is_finished() and working.right_count() == 3
}

test "a miss blames the corner before an arm, and the next question starts from the real strip" {
  var working = Working(deal(:whelp, 2).strip)
  expect answer(edit working, :left, []) == Contradiction { opened: 1, fault: :turn(0) }
  expect answer(edit working, :left, [1]) == Contradiction { opened: 2, fault: :notches(1) }
  expect answer(edit working, :right, [2]) is none and working.right_count() == 1
}

test "a notch moves only between its arm and that arm's partner, and only until the fold opens" {
  var working = Working(deal(:whelp, 2).strip)
  _ = answer(edit working, :right, [])
  working.go_on()
  for arm in [0, 3, 99, 2, 1, 1, 2] { working.move_notch(arm) }
  working.open()
  expect working.notches.sorted() == [1, 1, 2] and working.status == :asking
  working.choose_turn(:right)
  working.open()
  before = copy working
  working.move_notch(1)
  working.choose_turn(:left)
  working.go_on()
  expect working == before
}
