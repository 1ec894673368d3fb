import test_tabs { BrowserTab, css, wait }
import ./player { arrow_on, compass, open_game, predict, verdict, whelp }

with test_tabs

fn open_workshop() -> BrowserTab {
  tab = open_game(whelp)
  tab.click("Fold your own")
  tab
}

fn after(tab: BrowserTab, button: Str) -> (Text, Text) {
  tab.click(button)
  wait(2s)
  (tab.texts(css(".caption"))[0], compass(tab, ".edge"))
}

test "each fold doubles the segments, and the drawing follows" {
  tab = open_workshop()
  expect after(tab, "Flat strip") == ("A flat strip, waiting for its first fold.", "N")
  expect tab.is_disabled("Undo a fold")
  expect after(tab, "Fold right") == ("1 fold makes 2 segments.", "NE")
  expect after(tab, "Fold left") == ("2 folds make 4 segments.", "NWNE")
  expect after(tab, "Fold right") == ("3 folds make 8 segments.", "NENWNESE")
  expect after(tab, "Reverse fold 2, now left") == ("3 folds make 8 segments.", "NESESWSE")
  expect after(tab, "Undo a fold") == ("2 folds make 4 segments.", "NESE")
}

test "presses in the middle of a change aren't lost" {
  tab = open_workshop()
  for button in ["Flat strip", "Fold right", "Fold right", "Undo a fold"] {
    tab.click(button)
    wait(300ms)
  }

  expect after(tab, "Fold left") == ("2 folds make 4 segments.", "NWNE")
}

test "patterns have ten folds, which is the most there can be" {
  tab = open_workshop()
  expect after(tab, "Alternating").0 == "10 folds make 1,024 segments."
  expect tab.texts(css(".fold small"))[..3] == ["left", "right", "left"]
  expect tab.is_disabled("Fold left") and tab.is_disabled("Fold right")
  tab.click("Always left")
  expect tab.count(css(".fold small", text: "left")) == 10
}

test "creases that are opened all the way leave the strip straight" {
  tab = open_workshop()
  for button in ["Flat strip", "Fold left"] { tab.click(button) }
  tab.type("Crease angle", "180")
  wait(2s)
  expect tab.is_visible("Open each crease to 180°") and compass(tab, ".edge") == "NN"
  expect after(tab, "Right angle").1 == "NW"
}

test "a puzzle waits while the player is away, and doesn't hear its keys" {
  tab = open_game(whelp)
  predict(tab, "D", [2, 3, 6])
  tab.click("Fold your own")
  for key in ["a", "n"] { tab.press(key) }
  tab.click("Puzzles")
  tab.press("u")
  wait(6s)
  expect verdict(tab)[0] == "You saw it coming"
}

test "the arrows point the way that each fold goes, or would go" {
  tab = open_workshop()
  tab.click("Flat strip")
  for (place, way) in [(1, "left"), (2, "right")] {
    button = ".row .primary:nth-child({place})"
    expect tab.texts(css(button)) == ["Fold {way}"] and arrow_on(tab, button) == way
    tab.click(css(button))
    expect arrow_on(tab, "[aria-label='Reverse fold {place}, now {way}']") == way
  }

  tab.click("Reverse fold 1, now left")
  expect arrow_on(tab, ".fold:first-child") == "right"
}
