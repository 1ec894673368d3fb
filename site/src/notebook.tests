import random
import test_tabs { BrowserTab, css }
import ./player { compass, hatchling, marked, open_game, place, predict, whelp }
import ./sketch { pitch }

with test_tabs

// All that the notebook says, and which shape and segments are picked in it.
fn notebook(tab: BrowserTab) -> (List<Text>, List<Int>, List<Int>) {
  (
    tab.texts(css("#notebook")),
    ["A", "B", "C", "D"].map(shape => tab.count(css("[aria-label='Shape {shape}']:checked"))),
    List.filled_by(8, segment => tab.count(css("#segment-{segment}[aria-checked=true]"))),
  )
}

test "each card draws its own shape, and the chosen one is drawn to mark" {
  tab = open_game(whelp)
  expect tab.count(css(".sketch")) == 0
  for (letter, number, route) in [
    ("A", 1, "NESESWSE"), ("B", 2, "NWNESENE"), ("C", 3, "NWSWNWNE"), ("D", 4, "NENWNESE"),
  ] {
    expect compass(tab, ".cards label:nth-child({number}) path:first-child") == route
    tab.click("Shape {letter}")
    expect compass(tab, ".sketch .line") == route
  }

  expect tab.attribute("Shape D", "aria-description")
    == "From the pin, it turns right, left, left, right, right, right, left."
}

test "marks are counted down, taken back, moved, and kept when the shape changes" {
  tab = open_game(whelp)
  tab.click("Shape A")
  expect tab.is_visible("Mark 3 segments.")
  for segment in [1, 4, 4, 8] { tab.click("Segment {segment}") }
  expect marked(tab) == [1, 8] and tab.is_visible("Mark 1 more segment.")
  for segment in [5, 2] { tab.click("Segment {segment}") }
  expect marked(tab) == [2, 5, 8] and tab.is_visible("Ready when you are.")
  tab.click("Shape C")
  expect marked(tab) == [2, 5, 8] and tab.is_checked("Shape C") and not tab.is_checked("Shape A")
}

test "the arrow keys walk along the strip, and Space and Enter mark it" {
  tab = open_game(whelp)
  tab.click("Shape D")
  tab.focus("Segment 1")
  for key in ["left", "right", "space", "down", "enter", "end", "right", "space"] { tab.press(key) }
  expect marked(tab) == [2, 3, 8] and tab.is_focused("Segment 8")
}

test "each segment's spot is in the middle of that segment" {
  tab = open_game(whelp)
  tab.click("Shape D")
  first = place(tab, "Segment 1")
  half_squares = List.filled_by(8, segment => {
    spot = place(tab, "Segment {segment + 1}")
    (((spot.x - first.x) * 2.0 / pitch).round(), ((first.y - spot.y) * 2.0 / pitch).round())
  })

  expect half_squares.map(it => it.0) == [0.0, 1.0, 2.0, 1.0, 0.0, 1.0, 2.0, 3.0]
  expect half_squares.map(it => it.1) == [0.0, 1.0, 2.0, 3.0, 4.0, 5.0, 4.0, 3.0]
}

test "Space that's held a little too long still leaves its mark" {
  tab = open_game(whelp)
  predict(tab, "D", [1, 3, 6])
  tab.focus("Segment 2")
  tab.key_down("space")
  tab.key_repeat("space")
  tab.key_up("space")
  expect marked(tab) == [2, 3, 6]
}

test "holding a key that chooses or marks does just what one press does" {
  (key, repeats) = (each("space", "enter", "a", "u", "r"), each(1, 2))
  marks: List<Int> = each([], [2], [1, 3, 6])
  (pressed, held) = (open_game(whelp), open_game(whelp))
  for tab in [pressed, held] {
    predict(tab, "D", marks)
    tab.focus("Segment 2")
  }

  pressed.press(key)
  held.key_down(key)
  for _ in 0..repeats { held.key_repeat(key) }
  held.key_up(key)
  expect notebook(held) == notebook(pressed)
}

test "Alt+Left is left to the browser, after a segment has been clicked" {
  tab = open_game(whelp)
  predict(tab, "D", [3])
  tab.press("alt+left")
  expect tab.is_focused("Segment 3")
}

test "none of the game's arrows or letters acts while Alt, Ctrl or Cmd is held" {
  tab = open_game(whelp)
  predict(tab, "D", [2, 6, 3])
  before = notebook(tab)
  modifier = each("alt", "ctrl", "meta")
  for key in ["left", "right", "up", "down", "home", "end", "a", "u", "n"] {
    tab.press("{modifier}+{key}")
    expect tab.is_focused("Segment 3") and notebook(tab) == before
  }
}

test "the arrows start from the card that a letter chose" {
  tab = open_game(whelp)
  tab.click("Shape A")
  for key in ["c", "right"] { tab.press(key) }
  expect tab.is_checked("Shape D")
  tab.click("Segment 1")
  tab.press("b")
  expect tab.is_checked("Shape B") and tab.is_focused("Segment 1")
}

// Hatchling has no shapes C and D, so there those keys do nothing.
test "whatever letters and arrows are pressed on the cards, the focus is on the chosen one" {
  (address, cards) = each((whelp, 4), (hatchling, 2))
  tab = open_game(address)
  tab.click("Shape A")
  var chosen = 0, rng = random.new(cards)
  for _ in 0..60 {
    key = ["a", "b", "c", "d", "left", "right"][rng.below(6)]
    tab.press(key)
    chosen = match key {
      "left" => (chosen + cards - 1) % cards
      "right" => (chosen + 1) % cards
      else => ["a", "b", "c", "d"][..cards].find(key) else chosen
    }

    card = "Shape {["A", "B", "C", "D"][chosen]}"
    expect tab.is_checked(card) and tab.is_focused(card)
  }
}

test "a letter takes the focus from a card that isn't chosen, and from nowhere else" {
  tab = open_game(whelp)
  tab.click("Shape B")
  start = each("Shape D", "Segment 4", "Share", "Move the paper", "Puzzles", css("#notebook"))
  for (key, card) in [("b", "Shape B"), ("c", "Shape C")] {
    tab.press_in(start, key)
    expect tab.is_checked(card) and tab.is_focused(if start == "Shape D" { card } else { start })
  }
}

test "each mark shows its segment's number, and no other segment does" {
  tab = open_game(whelp)
  predict(tab, "D", [7, 2, 4, 4])
  expect tab.texts(css(".segment text")) == ["2", "7"] and tab.texts("Segment 7") == ["7"]
}
