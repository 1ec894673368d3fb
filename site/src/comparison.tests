import test_tabs { css }
import ./player { answer, counts, dragon, open_game, predict, unfold, verdict }

with test_tabs

test "a count has a times sign, and a mark has its bare number" {
  tab = open_game(dragon)
  predict(tab, "B", [3, 6, 22, 28])
  expect tab.texts(css(".sketch text")) == ["3", "6", "22", "28"]
  unfold(tab)
  expect verdict(tab)[0] == "Stopped as fold 5 opened"
  expect counts(tab, 2) == ["×1", "×3"] and tab.texts(css(".suspect")) == ["28"]
  tab.click("Work it out")
  answer(tab, "left", [])
  expect counts(tab, 2) == ["×4", ""]
  tab.click("Move a notch to arm 2")
  expect counts(tab, 2) == ["×3", "×1"]
}
