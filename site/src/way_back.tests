import test_tabs { css, wait }
import ./player {
  Score, answer, dragon, level_on, marked, open_fold, open_game, predict, score, shared_code,
  tallies, unfold, verdict, whelp, work_out,
}
import ./puzzle { deal }

const offer = "Back to the last strip"

fn waiting(seed: Size, has_shape: Bool) -> Round {
  var round = Round(deal(:whelp, seed))
  if has_shape { round.choose(0) }
  round
}

test "the strip that was left last is offered, unless only the one before has a shape chosen" {
  (first, second, offered) =
    each((false, false, 2), (false, true, 2), (true, true, 2), (true, false, 1))
  var way_back = WayBack()
  way_back.leave(waiting(1, first))
  way_back.leave(waiting(2, second))
  expect way_back.go_back()?.puzzle == deal(:whelp, offered)
  expect way_back.go_back() is none
}

test "a shape displaces the offer of a shape, but not of a mark or a working" {
  var marked_round = waiting(1, true), worked_round = waiting(1, false)
  marked_round.toggle_mark(0)
  worked_round.work_it_out()
  var unmarked_round = copy marked_round
  unmarked_round.toggle_mark(0)
  (held, offered) = each((marked_round, 1), (worked_round, 1), (unmarked_round, 2))
  var way_back = WayBack()
  for left in [held, waiting(2, true)] { way_back.leave(left) }
  expect way_back.go_back()?.puzzle == deal(:whelp, offered)
}

test "a strip that has been unfolded is offered only after Try again, as a second try" {
  var round = waiting(2, true), way_back = WayBack()
  for segment in [5, 1, 2] { round.toggle_mark(segment) }
  round.unfold()
  way_back.leave(round)
  round.advance(1_000_000)
  way_back.leave(round)
  expect not way_back.is_offered()
  round.retry()
  way_back.leave(round)
  back = way_back.go_back() else panic("it was waiting")
  expect back.marks == [5, 1, 2] and not back.is_first_try
}

test "the offer ends just when a newer strip has a mark" (has_shape: Bool, has_mark: Bool) {
  var way_back = WayBack(), newer = waiting(2, has_shape)
  way_back.leave(waiting(1, true))
  if has_mark { newer.toggle_mark(0) }
  way_back.end_if_begun(newer)
  expect way_back.is_offered() == not has_mark
}

test "a working is offered until its last fold has opened" {
  var round = waiting(1, false)
  round.work_it_out()
  for fold in [3, 2, 1] {
    round.go_on()
    round.choose_turn(:left)
    round.open_fold()
    for ticks in [999, 1] {
      round.advance(ticks)
      var way_back = WayBack()
      for left in [waiting(2, true), round, waiting(3, false)] { way_back.leave(left) }
      expect way_back.go_back() == if fold == 1 and ticks == 1 { waiting(2, true) } else { round }
    }
  }
}

test "a strip that's left by a slip comes back as it was, and still scores" with test_tabs {
  tab = open_game(dragon)
  predict(tab, "B", [3, 6, 22])
  expect not tab.is_visible(offer)
  for key in ["n", "b"] { tab.press(key) }
  tab.click(offer)
  expect tab.is_checked("Shape B") and marked(tab) == [3, 6, 22]
  expect tab.is_visible("Mark 1 more segment.") and not tab.is_visible(offer)
  expect tab.is_focused(css("#notebook")) and shared_code(tab) == "dragon-1"
  tab.click("Segment 27")
  unfold(tab)
  expect verdict(tab)[0] == "You saw it coming"
  expect score(tab) == Score { stars: [0, 0, 0, 0, 1], streak: 1, best: 1 }
}

test "N, B and N again loses no marks" with test_tabs {
  tab = open_game(dragon)
  predict(tab, "B", [3, 6, 22])
  for key in ["n", "b", "n"] { tab.press(key) }
  tab.click(offer)
  expect shared_code(tab) == "dragon-1" and tab.is_checked("Shape B") and marked(tab) == [3, 6, 22]
}

test "of two strips with only a shape chosen, the later comes back" with test_tabs {
  tab = open_game(dragon)
  predict(tab, "B", [])
  for key in ["n", "c"] { tab.press(key) }
  later = shared_code(tab)
  tab.press("n")
  tab.click(offer)
  expect later != "dragon-1" and shared_code(tab) == later and tab.is_checked("Shape C")
}

test "going back passes over strips with no shape chosen, and brings back the level"
    with test_tabs {
  tab = open_game(dragon)
  predict(tab, "B", [3])
  for button in ["Wyvern", "Hatchling", "Fold your own", "Puzzles", offer] { tab.click(button) }
  expect shared_code(tab) == "dragon-1" and level_on(tab) == ["Dragon"]
  expect tab.is_checked("Shape B") and marked(tab) == [3]
  tab.reload()
  expect level_on(tab) == ["Dragon"]
}

test "marking a segment on a newer strip ends the offer, but choosing a shape doesn't"
    with test_tabs {
  tab = open_game(dragon)
  predict(tab, "B", [3])
  for level in ["Wyvern", "Hatchling"] { tab.click(level) }
  for key in ["c", "u", "r"] { tab.press(key) }
  expect tab.is_visible(offer)
  if each(true, false) { tab.click("Shape A") } else { tab.press("a") }
  expect tab.is_visible(offer)
  tab.click("Segment 1")
  expect not tab.is_visible(offer)

  // Taking the mark back doesn't renew it.
  tab.click("Segment 1")
  expect not tab.is_visible(offer)
}

test "a strip with nothing chosen can be had back too" with test_tabs {
  tab = open_game(dragon)
  tab.press("n")
  tab.click(offer)
  expect shared_code(tab) == "dragon-1" and tab.count(css("input:checked")) == 0

  // It goes on folding, from where it was.
  wait(10s)
  expect tab.value("Move the paper") == "6000"
}

test "a second try is still a second try after going back" with test_tabs {
  tab = open_game(whelp)
  predict(tab, "D", [2, 3, 7])
  unfold(tab)
  expect verdict(tab)[0] == "Stopped as fold 2 opened"
  tab.click("Try again")
  tab.press("n")
  for button in [offer, "Segment 7", "Segment 6"] { tab.click(button) }
  unfold(tab)
  expect verdict(tab)[0] == "That's the one"
  expect score(tab) == Score {}
  tab.click("Next strip")
  expect not tab.is_visible(offer)
}

test "the marks come back in their order, so an extra one still moves the oldest" with test_tabs {
  tab = open_game(whelp)
  predict(tab, "D", [6, 1, 3])
  for button in ["New strip", offer, "Segment 2"] { tab.click(button) }
  expect marked(tab) == [1, 2, 3]
}

test "leaving and going back saves nothing, so neither strip counts as tried" with test_tabs {
  tab = open_game(whelp)
  predict(tab, "D", [2, 3, 6])
  unfold(tab)
  tab.click("Next strip")
  predict(tab, "A", [1, 2, 3])
  saved = tab.stored(:local, "progress")
  for button in ["Drake", offer] { tab.click(button) }
  expect saved is not none and tab.stored(:local, "progress") == saved
}

test "a strip that another tab has tried in the meantime gets no new first try" with test_tabs {
  (tab, other) = (open_game(whelp), open_game(whelp))
  predict(tab, "D", [2, 3, 6])
  tab.press("n")
  predict(other, "A", [2, 3, 6])
  unfold(other)
  tab.click(offer)
  unfold(tab)
  expect verdict(tab)[0] == "That's the one" and score(tab) == Score {}
}

test "the offer is in sight after a slip, and covers nothing, on a phone too" with test_tabs {
  (width, height) = each((340, 640), (1280, 800))
  tab = open_game(dragon)
  tab.resize(width, height)
  predict(tab, "B", [3])
  tab.press("n")
  wait(1s)
  box = tab.bounding_box(offer)
  expect box.x >= 0.0 and box.x + box.width <= F64(width)
  expect box.y >= 0.0 and box.y + box.height <= F64(height)
  expect not tab.overflows_horizontally(css("html"))
  for other in tab.bounding_boxes(css(".masthead, .bar, #mat, #notebook")) {
    expect not box.overlaps(other)
  }
}

test "a working that's left comes back at the same opening, with its answers" with test_tabs {
  tab = open_game(dragon)
  tab.click("Work it out")
  work_out(tab, "left", [2, 2, 2, 2])
  work_out(tab, "left", [3, 3, 3, 3])
  answer(tab, "right", [6, 6, 6])
  for key in each(["n", "n", "b"], ["n", "b", "n"]) { tab.press(key) }
  tab.click(offer)
  expect shared_code(tab) == "dragon-1" and tab.value("Move the paper") == "8000"
  expect tab.texts(css("#question")) == ["Open fold 3: 4 arms become 8"]
  expect tab.is_checked("Turn right") and tallies(tab) == ["1 in arm 3", "3 in arm 6"]
  work_out(tab, "right", [])
  work_out(tab, "left", [11])
  open_fold(tab, "left", [22, 27])
  expect verdict(tab)[3].starts_with("You got 5 of 5 right.")
}

test "a fold that's left while it's opening goes on from there when it comes back" with test_tabs {
  tab = open_game(whelp)
  tab.click("Work it out")
  answer(tab, "right", [2, 2, 2])
  tab.click("Open it")
  wait(600ms)
  tab.click("New strip")
  wait(5s)
  tab.click(offer)
  expect verdict(tab) == ["Opening fold 3…"]
  wait(2s)
  expect verdict(tab)[0] == "Right" and verdict(tab)[2] == "Now arm 2 has 3 notches."
}

test "Work it out on a newer strip ends the offer" with test_tabs {
  tab = open_game(dragon)
  tab.press("n")
  expect tab.is_visible(offer)
  tab.click("Work it out")
  expect not tab.is_visible(offer)
}
