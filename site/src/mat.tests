import test_tabs { css, wait }
import ./player { arrow_on, open_game, place, whelp }

with test_tabs

test "the folds and the snip play by themselves, and the packet stays closed" {
  tab = open_game(whelp)
  expect tab.texts(css(".caption")) == ["Fold 1 swings right, making 2 layers."]
  wait(2s)
  expect tab.texts(css(".caption")) == ["Fold 2 swings left, making 4 layers."]
  wait(1500ms)
  expect tab.texts(css(".caption")) == ["Fold 3 swings right, making 8 layers."]
  wait(1s)
  expect tab.count(css(".scissors")) == 1 and tab.count(css(".notch")) == 0
  wait(1m)
  expect tab.texts(css(".caption")) == ["The scissors clip 3 of the 8 layers, on the right."]
  expect tab.count(css(".scissors")) == 0 and tab.count(css(".notch")) == 3
  expect tab.texts(css(".step small")) == ["right", "left", "right", "snip", "open", "open", "open"]
}

test "the caption says which layers are clipped" {
  for (code, layers) in [
    ("whelp-4", "3 of the 8 layers, on the left"),
    ("wyvern-1", "layers 2 to 4 of 16, counted from the left"),
  ] {
    tab = open_game("/?strip={code}")
    tab.click("Snip")
    wait(2s)
    expect tab.texts(css(".caption")) == ["The scissors clip {layers}."]
    tab.close()
  }
}

test "a step's button plays just that step, and Replay plays them all" {
  tab = open_game(whelp)
  tab.click("Fold 2 left")
  wait(10s)
  expect tab.value("Move the paper") == "2000"
  expect tab.attribute("Fold 2 left", "aria-current") == "step"
  tab.click("Replay")
  wait(100ms)
  expect tab.attribute("Fold 1 right", "aria-current") == "step"
  wait(10s)
  expect tab.value("Move the paper") == "4000"
}

test "neither the buttons nor the slider can open the packet early" {
  tab = open_game(whelp)
  expect tab.is_disabled("Open fold 3") and not tab.is_disabled("Snip")
  for _ in 0..2 {
    tab.type("Move the paper", "6500")
    expect tab.value("Move the paper") == "4000"
  }

  tab.type("Move the paper", "1500")
  wait(5s)
  expect tab.value("Move the paper") == "1500" and tab.count(css(".notch")) == 0
}

test "the scissors come from the side that they clip" {
  for (address, is_from_left) in [(whelp, false), ("/?strip=whelp-4", true)] {
    tab = open_game(address)
    tab.type("Move the paper", "3500")
    x = place(tab, css(".scissors")).x
    expect if is_from_left { x < 250.0 } else { x > 380.0 }
    tab.close()
  }
}

test "the arrow on each fold's button points the way that it folds" {
  tab = open_game(whelp)
  for (fold, way) in [(1, "right"), (2, "left"), (3, "right")] {
    expect arrow_on(tab, "[aria-label='Fold {fold} {way}']") == way
  }
}

test "a tab that was hidden doesn't miss a fold" {
  tab = open_game(whelp)
  wait(600ms)
  tab.hide()
  wait(1m)
  tab.show()
  wait(400ms)
  expect tab.texts(css(".caption")) == ["Fold 1 swings right, making 2 layers."]
}
