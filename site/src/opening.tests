import test_tabs { BrowserTab, css, wait }
import ./player {
  Score, answer, compass, counts, dragon, hatchling, open_fold, open_game, place, predict, ring_in,
  score, tallies, verdict, whelp, work_out,
}

with test_tabs

fn begin(address: Str) -> BrowserTab {
  tab = open_game(address)
  tab.click("Work it out")
  tab
}

fn bundles(tab: BrowserTab) -> List<Text> {
  tab.texts(css(".bundle p")).map(text => text.replace(" clipped", ""))
}

test "a hatchling is worked out, and its drawing is named for a screen reader" {
  tab = begin(hatchling)
  expect tab.attribute(css(".sketch"), "aria-label") == "1 arm."
  tab.click("Turn right")
  expect tab.attribute(css(".sketch"), "aria-label") == "2 arms. From the pin, it turns right."
  work_out(tab, "right", [])
  open_fold(tab, "right", [])
  expect verdict(tab)[3..]
    == ["You got 2 of 2 right. It opens to shape B, with a notch in segment 1."]
}

test "a whelp is worked out, with each result coming only once its fold has opened" {
  tab = begin(whelp)
  expect tab.is_disabled("Open it")
  answer(tab, "right", [2, 2, 2])
  tab.click("Open it")
  wait(1s)
  expect verdict(tab) == ["Opening fold 3…"] and tab.is_disabled("Move the paper")
  wait(1m)
  expect tab.value("Move the paper") == "5000"
  expect verdict(tab) == [
    "Right",
    "Fold 3 went right, so the new corner turns right. Layers 5 to 8, on the right of each arm, swing out in reverse order.",
    "Now arm 2 has 3 notches.",
  ]
  tab.click("Go on")
  expect bundles(tab) == ["Arm 2: layers 1, 2 and 3 of 4"] and tab.is_disabled("Open it")
  open_fold(tab, "left", [3, 3])
  expect verdict(tab) == [
    "Right",
    "Fold 2 went left, so the new corner turns left. Layers 1 and 2, on the left of each arm, swing out in reverse order.",
    "Now arm 2 has 1 notch and arm 3 has 2.",
  ]
  tab.click("Go on")
  open_fold(tab, "right", [6])
  expect verdict(tab) == [
    "Right",
    "Fold 1 went right, so the new corner turns right. Layer 2, on the right of each arm, swings out.",
    "Now arm 2 has 1 notch, arm 3 has 1 and arm 6 has 1.",
    "You got 3 of 3 right. It opens to shape D, with notches in segments 2, 3 and 6.",
  ]
  expect tab.texts(css("#notebook button")) == ["Next strip"] and tab.count(css(".confetti")) == 0
  expect score(tab) == Score {}
  tab.click("Next strip")
  expect tab.is_visible("Unfold it") and not tab.is_visible("Back to the last strip")
}

test "a dragon is worked out, and each question shows the real strip's layers" {
  tab = begin(dragon)
  work_out(tab, "left", [2, 2, 2, 2])
  expect bundles(tab) == ["Arm 2: layers 2, 3, 4 and 5 of 16"]
  work_out(tab, "left", [3, 3, 3, 3])
  expect bundles(tab) == ["Arm 3: layers 4, 5, 6 and 7 of 8"]
  work_out(tab, "right", [6, 6, 6])
  expect bundles(tab) == ["Arm 3: layer 4 of 4", "Arm 6: layers 2, 3 and 4 of 4"]
  work_out(tab, "left", [11])
  expect bundles(tab)
    == ["Arm 3: layer 2 of 2", "Arm 6: layers 1 and 2 of 2", "Arm 11: layer 1 of 2"]
  expect tab.texts(css(".clipped")) == ["2", "1", "2", "1"]
  open_fold(tab, "left", [22, 27])
  expect verdict(tab)[3]
    == "You got 5 of 5 right. It opens to shape B, with notches in segments 3, 6, 22 and 27."
}

test "a miss is circled and described, and the working goes on from the real strip" {
  tab = begin(whelp)
  open_fold(tab, "left", [])
  expect verdict(tab)[..2] == [
    "Not quite",
    "Coming from the pin, the strip turns right at the circled corner. Your shape turns left.",
  ]

  // The answer goes north and then west, so its corner is at the top right.
  ring = ring_in(tab, ".sketch")
  expect tab.count(css(".mat .ring")) == 1 and ring.x > 60.0 and ring.y < -60.0
  tab.type("Move the paper", "7000")
  expect tab.value("Move the paper") == "5000" and tab.is_disabled("Open fold 2")
  tab.click("Go on")
  expect compass(tab, ".whole") == "NE" and counts(tab, 2) == ["", "×3"]
  tab.click("Replay")
  wait(10s)
  expect tab.value("Move the paper") == "5000" and tab.count(css(".ring")) == 0
  open_fold(tab, "left", [3])
  expect verdict(tab)[..2] == [
    "Not quite",
    "The shape holds so far, but the circled arm, arm 2, has 1 notch. You put 2 notches there.",
  ]
  expect ring_in(tab, ".sketch").distance_to(place(tab, css(".count[data-arm='2']"))) < 0.1
  tab.click("Go on")
  open_fold(tab, "right", [6])
  expect verdict(tab)[3].starts_with("You got 1 of 3 right.")
}

test "two notches that are left on one segment are counted in the last verdict" {
  tab = begin(whelp)
  work_out(tab, "right", [2, 2, 2])
  work_out(tab, "left", [3, 3])
  open_fold(tab, "right", [])
  expect verdict(tab)[1]
    == "Your shape is right, but the circled arm, arm 3, has 1 notch. You put 2 notches there."
  expect verdict(tab)[4].starts_with("You got 2 of 3 right.")
}

test "Back to predicting closes the packet and brings back the prediction, and a new working begins afresh" {
  tab = open_game(dragon)
  predict(tab, "B", [3, 6])
  tab.click("Work it out")
  work_out(tab, "left", [2, 2, 2, 2])
  open_fold(tab, "left", [3, 3, 3, 3])
  if each(false, true) { tab.click("Go on") }
  before = tab.screen()
  for key in ["c", "u"] { tab.press(key) }
  expect tab.screen() == before
  tab.click("Back to predicting")
  expect tab.value("Move the paper") == "6000" and tab.is_disabled("Open fold 5")
  expect tab.is_checked("Shape B") and tab.texts(css(".segment text")) == ["3", "6"]
  expect tab.is_visible("Mark 2 more segments.")
  tab.click("Work it out")
  expect tab.texts(css("#question")) == ["Open fold 5: 1 arm becomes 2"]
  expect tab.is_disabled("Open it") and tallies(tab) == ["4 in arm 1", "0 in arm 2"]
}
