import test_tabs { css }
import ./player {
  Score, answer, compass, counts, dragon, open_game, predict, score, tallies, unfold, verdict,
  whelp,
}

with test_tabs

const warning = "This gives up the strip's star."

test "a working begins from the closed packet, and a turn draws the arms that it would make" {
  tab = open_game(whelp)
  tab.click("Work it out")
  expect tab.texts(css("#question")) == ["Open fold 3: 1 arm becomes 2"]
  expect tab.value("Move the paper") == "4000" and tab.is_focused(css("#question"))
  expect tab.count(css("input:checked")) == 0 and compass(tab, ".whole") == "N"
  for (turn, route) in [("Turn left", "NW"), ("Turn right", "NE")] {
    tab.click(turn)
    expect compass(tab, ".whole") == route and compass(tab, ".inked") == "N"
    expect tab.texts(css(".arm")) == ["1", "2"]
  }
}

test "Work it out gives up the star at once, even if the page is reloaded" {
  tab = open_game(whelp)
  predict(tab, "D", [2, 3, 6])
  unfold(tab)
  tab.visit(dragon)
  expect tab.is_visible(warning)
  tab.click("Work it out")
  tab.reload()
  expect tab.is_visible("Work it out") and not tab.is_visible(warning)
  predict(tab, "B", [3, 6, 22, 27])
  unfold(tab)
  expect verdict(tab)[0] == "That's the one"
  expect score(tab) == Score { stars: [0, 1, 0, 0, 0], streak: 1, best: 1 }
}

test "it gives up the star in another tab too, and leaves another strip's alone" {
  (tab, same, other) = (open_game(whelp), open_game(whelp), open_game(dragon))
  predict(same, "D", [2, 3, 6])
  predict(other, "B", [3, 6, 22, 27])
  other.click("Unfold it")
  tab.click("Work it out")
  expect not same.is_visible(warning)
  unfold(same)
  expect verdict(same)[0] == "That's the one" and verdict(other)[0] == "You saw it coming"
  expect score(tab) == Score { stars: [0, 0, 0, 0, 1], streak: 1, best: 1 }
}

test "it's offered beside Try again, where there's no star left to give up" {
  tab = open_game(whelp)
  predict(tab, "D", [2, 3, 7])
  unfold(tab)
  expect tab.texts(css(".verdict button"))[..2] == ["Try again", "Work it out"]
  expect not tab.is_visible(warning)
  tab.click("Work it out")
  expect tab.texts(css("#question")) == ["Open fold 3: 1 arm becomes 2"]
  expect tab.value("Move the paper") == "4000" and tab.count(css(".ring")) == 0

  // The prediction is whole, but it can't be changed or unfolded from here.
  for key in ["a", "b", "c", "u"] { tab.press(key) }
  tab.click("Back to predicting")
  expect tab.is_checked("Shape D") and tab.texts(css(".segment text")) == ["2", "3", "7"]
}

test "the packet shows its clipped layers" {
  (address, sentence, layers, clipped) = each(
    (whelp, "Arm 1: layers 6, 7 and 8 of 8 clipped", 8, "6 7 8"),
    (dragon, "Arm 1: layers 12, 13, 14 and 15 of 32 clipped", 32, "12 13 14 15"),
  )
  tab = open_game(address)
  tab.click("Work it out")
  expect tab.texts(css(".bundle p")) == [sentence] and tab.count(css(".layers span")) == layers
  expect tab.texts(css(".clipped")).join(" ") == clipped
}

test "the notches all stay at first, and can be shared but not added or lost" {
  tab = open_game(whelp)
  tab.click("Work it out")
  expect tallies(tab) == ["3 in arm 1", "0 in arm 2"] and counts(tab, 2) == ["×3", ""]
  for _ in 0..5 { tab.press_in("Move a notch to arm 2", "enter") }
  expect tallies(tab) == ["0 in arm 1", "3 in arm 2"] and tab.is_focused("Move a notch to arm 2")
  answer(tab, "left", [1])
  expect tallies(tab) == ["1 in arm 1", "2 in arm 2"] and counts(tab, 2) == ["×1", "×2"]
}
