import test_tabs { BoundingBox, BrowserTab, css, wait }
import ./by_hand { ByHand }
import ./folding { Turn }
import ./puzzle { deal }
import ./player { answer, counts, dragon, open_game, predict, unfold, verdict }

with test_tabs

test "a count has a times sign, and a mark has its bare number" {
  tab = open_game(dragon)
  predict(tab, "B", [3, 6, 22, 28])
  expect tab.texts(css(".sketch text")) == ["3", "6", "22", "28"]
  unfold(tab)
  expect verdict(tab)[0] == "Stopped as fold 5 opened"
  expect counts(tab, 2) == ["×1", "×3"] and tab.texts(css(".suspect")) == ["28"]
  tab.click("Work it out")
  answer(tab, "left", [])
  expect counts(tab, 2) == ["×4", ""]
  tab.click("Move a notch to arm 2")
  expect counts(tab, 2) == ["×3", "×1"]
}

// Digits fill only the middle two thirds of a line's height.
fn digits_in(line: BoundingBox) -> BoundingBox {
  BoundingBox { ..line, y: line.y + line.height / 6.0, height: line.height * 2.0 / 3.0 }
}

// Each count is large enough to read, fits its badge, and is clear of every other number.
fn expect_legible(tab: BrowserTab) {
  badges = tab.bounding_boxes(css(".count > :first-child"))
  for i, line in tab.bounding_boxes(css(".count text")) {
    expect line.height >= 12.0 and line.width < badges[i].width
  }

  numbers = tab.bounding_boxes(css(".sketch text")).map(line => digits_in(line))
  for box in numbers + badges { expect numbers.count(other => box.overlaps(other)) == 1 }
  expect not tab.overflows_horizontally(css("html"))
}

test "on a phone, counts can be read all through a working, however the notches are shared" {
  set_time_limit(120s)
  puzzle = deal(:dragon, each(1, 85, 196))
  tab = open_game("/?strip={puzzle.code()}")
  tab.resize(390, 800)
  var hand = ByHand(puzzle)
  for button in ["Work it out", "Go on", "Go on", "Go on", "Go on"] {
    tab.click(button)
    if button == "Go on" { hand = hand.next() }
    moved = List.filled_by(hand.arms.size, arm => hand.notches(arm) / 2)
    for turn in Turn.all {
      hand.answer(tab, turn, moved)
      expect_legible(tab)
    }

    tab.click("Open it")
    wait(2s)
    expect_legible(tab)
  }
}

// A mark on segment 1 is picked out just where its arm's count would be.
test "on a phone, counts can be read where an unfolding stops" {
  set_time_limit(120s)
  tab = open_game(dragon)
  tab.resize(390, 800)
  predict(tab, "B", [3, 6, 22, each(1, 27, 28)])
  unfold(tab)
  expect_legible(tab)
}
