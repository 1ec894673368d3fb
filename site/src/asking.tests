import test_tabs { css }
import ./player { compass, dragon, open_game, predict, unfold, verdict, whelp }

with test_tabs

const warning = "This gives up the strip's star."

test "a working begins from the closed packet, and a turn draws the arms that it would make" {
  tab = open_game(whelp)
  tab.click("Work it out")
  expect tab.texts(css("#question")) == ["Open fold 3: 1 arm becomes 2"]
  expect tab.value("Move the paper") == "4000" and tab.is_focused(css("#question"))
  expect tab.count(css("input:checked")) == 0 and compass(tab, ".whole") == "N"
  for (turn, route) in [("Turn left", "NW"), ("Turn right", "NE")] {
    tab.click(turn)
    expect compass(tab, ".whole") == route and compass(tab, ".inked") == "N"
    expect tab.texts(css(".arm")) == ["1", "2"]
  }
}

test "Work it out gives up the star at once, even if the page is reloaded" {
  tab = open_game(whelp)
  predict(tab, "D", [2, 3, 6])
  unfold(tab)
  tab.visit(dragon)
  expect tab.is_visible(warning)
  tab.click("Work it out")
  tab.reload()
  expect tab.is_visible("Work it out") and not tab.is_visible(warning)
  predict(tab, "B", [3, 6, 22, 27])
  unfold(tab)
  expect verdict(tab)[0] == "That's the one"
  expect tab.texts(css(".earned")) == ["", "★", "", "", ""] and tab.texts(css("dd")) == ["1", "1"]
}

test "it gives up the star in another tab too, and leaves another strip's alone" {
  (tab, same, other) = (open_game(whelp), open_game(whelp), open_game(dragon))
  predict(same, "D", [2, 3, 6])
  predict(other, "B", [3, 6, 22, 27])
  other.click("Unfold it")
  tab.click("Work it out")
  expect not same.is_visible(warning)
  unfold(same)
  expect verdict(same)[0] == "That's the one" and verdict(other)[0] == "You saw it coming"
  expect tab.texts(css(".earned")) == ["", "", "", "", "★"] and tab.texts(css("dd")) == ["1", "1"]
}

test "it's offered beside Try again, where there's no star left to give up" {
  tab = open_game(whelp)
  predict(tab, "D", [2, 3, 7])
  unfold(tab)
  expect tab.texts(css(".verdict button"))[..2] == ["Try again", "Work it out"]
  expect not tab.is_visible(warning)
  tab.click("Work it out")
  expect tab.texts(css("#question")) == ["Open fold 3: 1 arm becomes 2"]
  expect tab.value("Move the paper") == "4000" and tab.count(css(".ring")) == 0

  // The prediction is whole, but it can't be changed or unfolded from here.
  for key in ["a", "b", "c", "u"] { tab.press(key) }
  tab.click("Back to predicting")
  expect tab.is_checked("Shape D") and tab.texts(css(".segment text")) == ["2", "3", "7"]
}
