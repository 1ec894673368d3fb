import test_tabs { BrowserTab, css, wait }
import ./player {
  Score, compass, counts, dragon, hatchling, open_game, place, predict, ring_in, score, unfold,
  verdict, whelp,
}

with test_tabs

test "the strip can't be unfolded until there's a shape and a mark for each notch" {
  tab = open_game(whelp)
  expect tab.is_disabled("Unfold it")
  predict(tab, "D", [2, 3])
  expect tab.is_disabled("Unfold it")
  tab.click("Segment 6")
  expect not tab.is_disabled("Unfold it")
}

test "a right prediction unfolds a step at a time, with its marks alongside" {
  tab = open_game(whelp)
  predict(tab, "D", [6, 2, 3])
  tab.click("Unfold it")
  wait(1s)
  expect tab.texts(css(".caption")) == ["Fold 3 opens, making 2 arms of 4 layers."]
  expect counts(tab, 1) == ["×3"]
    and tab.is_disabled("Replay")
    and tab.is_disabled("Move the paper")
  wait(1200ms)
  expect tab.texts(css(".caption")) == ["Fold 2 opens, making 4 arms of 2 layers."]
  expect counts(tab, 2) == ["", "×3"] and compass(tab, ".inked") == "NE"
  wait(1400ms)
  expect counts(tab, 4) == ["", "×1", "×2", ""] and verdict(tab)[0] == "Unfolding…"
  wait(2s)
  expect tab.texts(css(".caption")) == ["Fold 1 opens, and all 8 segments are out."]
  expect counts(tab, 8) == ["", "×1", "×1", "", "", "×1", "", ""]
  expect verdict(tab) == ["You saw it coming", "8 segments and 3 notches, all just where you said."]
  expect tab.count(css(".ring")) == 0 and tab.count(css(".notch")) == 3
  expect tab.count(css(".confetti")) == 1
  expect compass(tab, ".shadow path:first-child") == "NENWNESE"
}

test "a strip with one notch asks for one mark, and speaks of one notch" {
  tab = open_game(hatchling)
  tab.click("Shape B")
  expect tab.has_text(css("#notebook h2"), "Where will the notch land?")
  expect tab.is_visible("Mark 1 segment.")
  tab.click("Segment 1")
  unfold(tab)
  expect verdict(tab) == ["You saw it coming", "4 segments and 1 notch, all just where you said."]
}

test "a wrong shape stops the strip at the fold that shows it up" {
  for (shape, fold, clock, turns, mistake) in [
    ("A", 2, "6000", ("left", "right"), "fold 2 had gone right"),
    ("B", 3, "5000", ("right", "left"), "folds 2 and 3 had changed places"),
    ("C", 3, "5000", ("right", "left"), "fold 3 had gone left"),
  ] {
    tab = open_game(whelp)
    predict(tab, shape, [2, 3, 6])
    unfold(tab)
    expect verdict(tab) == [
      "Stopped as fold {fold} opened",
      "Coming from the pin, the strip turns {turns.0} at the circled corner. Your shape turns {turns.1}.",
      "Shape {shape} is what you'd get if {mistake}.",
    ]
    expect tab.value("Move the paper") == clock and tab.is_disabled("Open fold {fold - 1}")
    expect tab.count(css(".ring")) == 2 and tab.count(css(".confetti")) == 0
    tab.close()
  }
}

test "wrong marks stop it as soon as they're on the wrong arm" {
  for (marks, fold, reason, named) in [
    (
      [1, 3, 6],
      3,
      "The shape holds so far, but the circled arm has no notches. Folded back up, your marks put 1 notch there.",
      some("Your mark on segment 1 folds into that arm."),
    ),
    (
      [2, 3, 7],
      2,
      "The shape holds so far, but the circled arm has 1 notch. Folded back up, your marks put 2 notches there.",
      some("Your marks on segments 2 and 7 fold into that arm."),
    ),
    (
      [7, 3, 6],
      1,
      "Your shape is right, but the circled segment has a notch that you didn't mark.",
      none,
    ),
  ] {
    tab = open_game(whelp)
    predict(tab, "D", marks)
    unfold(tab)
    var expected: List<Text> = ["Stopped as fold {fold} opened", reason]
    if named is some(sentence) { expected.push(sentence) }
    expect verdict(tab) == expected
    tab.close()
  }
}

test "the ring is drawn round the corner that the verdict speaks of" {
  tab = open_game(whelp)
  predict(tab, "A", [2, 3, 6])
  unfold(tab)

  // The real strip goes north, east, north and west, so its second corner is at the bottom right.
  expect ring_in(tab, ".mat").x > 360.0 and ring_in(tab, ".mat").y > 260.0

  // Shape A spans two squares each way, and its second corner is at the top, in the middle.
  expect ring_in(tab, ".sketch").x.abs() < 6.0 and ring_in(tab, ".sketch").y < -60.0
}

test "a mark with no notch under it is circled, just where it was made" {
  tab = open_game("/?strip=whelp-4")
  predict(tab, "C", [1, 4, 5])
  spots = [1, 4, 5].map(segment => place(tab, "Segment {segment}"))
  unfold(tab)
  expect verdict(tab)[1]
    == "Your shape is right, but you marked the circled segment, and it has no notch."
  expect [1, 4, 5].map(arm => place(tab, css(".count[data-arm='{arm}']"))) == spots
  expect ring_in(tab, ".sketch").distance_to(spots[0]) < 0.1

  // On the mat, the first segment runs straight up from the pin.
  expect ring_in(tab, ".mat").x.is_near(place(tab, css(".mat .pin")).x, 0.1)
}

test "the prediction shows the player's own marks, and not where the notches really are" {
  tab = open_game(whelp)
  predict(tab, "D", [1, 4, 8])
  spots = [1, 4, 8].map(segment => place(tab, "Segment {segment}"))
  tab.click("Unfold it")
  expect [1, 2, 3].map(mark => place(tab, css(".to-come circle:nth-of-type({mark})"))) == spots
}

test "each kind of mistake is named" {
  for (shape, mistake) in [
    ("B", "the folds had been made in the opposite order"),
    ("D", "every fold had gone the other way"),
  ] {
    tab = open_game("/?strip=whelp-1")
    predict(tab, shape, [2, 3, 7])
    unfold(tab)
    expect verdict(tab)[2] == "Shape {shape} is what you'd get if {mistake}."
    tab.close()
  }
}

test "at the hard levels, the third wrong shape is put down to both mistakes, in their order" {
  cases: List<(Str, Str, List<Int>, Int, Str, Str)> = [
    (
      "dragon-1",
      "D",
      [3, 6, 22, 27],
      4,
      "every fold had gone the other way",
      "fold 5 had gone left",
    ),
    ("drake-0", "D", [1, 8, 9], 4, "folds 2 and 3 had changed places", "fold 4 had gone left"),
    (
      "dragon-2",
      "D",
      [4, 13, 20, 29],
      5,
      "the folds had been made in the opposite order",
      "fold 4 had gone right",
    ),
    ("wyvern-2", "C", [12, 13], 4, "fold 3 had gone right", "every fold had gone the other way"),
  ]
  (code, shape, marks, fold, first, second) = each(cases)
  diagnosis = "Shape {shape} is what you'd get if {first}, and then {second}."
  tab = open_game("/?strip={code}")
  predict(tab, shape, marks)
  unfold(tab)
  expect verdict(tab)[0] == "Stopped as fold {fold} opened"
  expect verdict(tab)[1].contains("at the circled corner") and verdict(tab)[2..] == [diagnosis]
  tab.click("Show the answer")
  wait(10s)
  expect verdict(tab)[3..] == [diagnosis]
}

test "the card with both mistakes shows their shape" {
  tab = open_game("/?strip=drake-0")
  route = "left, left, right, right, left, right, right, right, left, left, right, left, left, right, right"
  expect tab.attribute("Shape D", "aria-description") == "From the pin, it turns {route}."
}

test "beside a card with both mistakes, the others are judged as ever" {
  tab = open_game(dragon)
  predict(tab, "C", [3, 6, 22, 27])
  unfold(tab)
  expect verdict(tab)[2] == "Shape C is what you'd get if fold 5 had gone right."

  fresh = open_game(dragon, browser: "fresh")
  predict(fresh, "B", [3, 6, 22, 27])
  unfold(fresh)
  expect verdict(fresh)[0] == "You saw it coming"
  expect score(fresh) == Score { stars: [0, 0, 0, 0, 1], streak: 1, best: 1 }
}

test "a third wrong shape that has kept its one mistake is put down to just that" {
  tab = open_game("/?strip=drake-12")
  predict(tab, "D", [1, 2, 3])
  unfold(tab)
  tab.click("Show the answer")
  wait(10s)
  expect verdict(tab)[3..] == ["Shape D is what you'd get if every fold had gone the other way."]
}

test "a second try keeps the prediction, and closes the packet again" {
  tab = open_game(whelp)
  predict(tab, "A", [2, 3, 6])
  unfold(tab)
  tab.click("Try again")
  expect tab.is_checked("Shape A") and tab.value("Move the paper") == "4000"
  expect tab.count(css(".ring")) == 0 and tab.is_focused(css("#notebook"))
  tab.click("Shape D")
  unfold(tab)
  expect verdict(tab)[0] == "That's the one"
}

test "Show the answer opens the rest, and there's no trying again after that" {
  tab = open_game(whelp)
  predict(tab, "A", [1, 2, 3])
  unfold(tab)
  expect verdict(tab)[2..] == ["Your mark on segment 1 folds into that arm."]
  expect tab.is_visible("Try again")
  tab.click("Show the answer")
  wait(5s)
  expect tab.value("Move the paper") == "7000" and not tab.is_visible("Try again")
  expect verdict(tab) == [
    "It opens to shape D",
    "Counting from the pin, the notches are in segments 2, 3 and 6.",
    "Your marks on segments 2 and 3 are right. Your mark on segment 1 is wrong. You missed segment 6.",
    "Shape A is what you'd get if fold 2 had gone right.",
  ]
}

test "the next strip starts with a clean notebook" {
  tab = open_game(whelp)
  predict(tab, "D", [2, 3, 6])
  unfold(tab)
  tab.click("Next strip")
  expect tab.count(css("input:checked")) == 0 and tab.count(css(".notch")) == 0
  expect tab.count(css(".step")) == 7
  tab.click("Shape A")
  expect tab.count(css("[aria-checked=true]")) == 0
}

test "a reload after seeing the answer doesn't pass for a first try" {
  tab = open_game(whelp)
  predict(tab, "A", [2, 3, 6])
  unfold(tab)
  tab.click("Show the answer")
  tab.reload()
  predict(tab, "D", [2, 3, 6])
  unfold(tab)
  expect verdict(tab)[0] == "That's the one"
}

test "the one mark that folds into the blamed arm is named and picked out, once the strip stops" {
  tab = open_game(dragon)
  predict(tab, "B", [3, 6, 22, 28])
  spot = place(tab, "Segment 28")
  tab.click("Unfold it")
  wait(1s)
  expect tab.count(css(".suspect")) == 0
  wait(9s)
  expect verdict(tab)[0] == "Stopped as fold 5 opened"
  expect verdict(tab)[2] == "Your mark on segment 28 folds into that arm."
  expect tab.texts(css(".mark")) == ["28"] and place(tab, css(".suspect")) == spot
}

test "a right mark and a wrong one in the blamed arm are picked out alike" {
  tab = open_game(whelp)
  predict(tab, "D", [7, 3, 2])
  unfold(tab)
  expect verdict(tab)[0] == "Stopped as fold 2 opened"
  expect verdict(tab)[2] == "Your marks on segments 2 and 7 fold into that arm."
  expect tab.texts(css(".mark")) == ["2", "7"] and tab.texts(css(".suspect")) == ["2", "7"]
  expect counts(tab, 4) == ["", "×2", "×1", ""]
}

test "no mark is picked out for a corner, for an arm that has none, or at the last stage" {
  (shape, marks) = each(("A", [2, 3, 6]), ("D", [7, 3, 6]))
  tab = open_game(whelp)
  predict(tab, shape, marks)
  unfold(tab)
  expect tab.count(css(".ring")) == 2 and tab.count(css(".mark")) == 0

  // All of these fold into arm 2, and it's arm 1 that's blamed.
  tab.visit("/?strip=whelp-4")
  predict(tab, "C", [2, 3, 6])
  unfold(tab)
  expect verdict(tab).size == 2 and verdict(tab)[1].ends_with("your marks put no notches there.")
  expect tab.count(css(".mark")) == 0
}

fn grades(tab: BrowserTab) -> List<List<Text>> {
  ["right", "wrong", "missed"].map(grade => tab.texts(css(".sketch .{grade}")))
}

test "once the answer is out, the drawing has right marks, wrong marks and missed notches" {
  tab = open_game(dragon)
  predict(tab, "B", [3, 6, 22, 28])
  spots = [28, 27].map(segment => place(tab, "Segment {segment}"))
  unfold(tab)
  tab.click("Show the answer")
  wait(5s)
  expect tab.count(css(".mark")) == 0
  wait(2s)
  expect grades(tab) == [["3", "6", "22"], ["28"], ["27"]]
  expect ["wrong", "missed"].map(grade => place(tab, css(".sketch .{grade}"))) == spots
  expect verdict(tab)[2]
    == "Your marks on segments 3, 6 and 22 are right. Your mark on segment 28 is wrong. You missed segment 27."

  // Their shapes differ, and the legend has one of each.
  expect tab.count(css(".sketch rect")) == 1 and tab.count(css(".sketch .wrong rect")) == 1
  expect tab.texts(css(".sketch [stroke-dasharray] + text")) == ["27"]
  expect tab.count(css(".legend .mark")) == 3
}

test "marks on a wrong shape are graded by their segments' numbers" {
  tab = open_game(whelp)
  predict(tab, "C", [2, 3, 6])
  unfold(tab)
  tab.click("Show the answer")
  wait(5s)
  expect grades(tab) == [["2", "3", "6"], [], []]
  expect verdict(tab)[2] == "Your marks on segments 2, 3 and 6 are right."
}

test "with the right shape and no right mark, the answer speaks of neither" {
  tab = open_game(whelp)
  predict(tab, "D", [1, 4, 8])
  unfold(tab)
  expect verdict(tab)[0] == "Stopped as fold 3 opened"
  expect verdict(tab)[2..] == ["Your marks on segments 1, 4 and 8 fold into that arm."]
  tab.click("Show the answer")
  wait(5s)
  expect verdict(tab) == [
    "It opens to shape D",
    "Counting from the pin, the notches are in segments 2, 3 and 6.",
    "Your marks on segments 1, 4 and 8 are wrong. You missed segments 2, 3 and 6.",
  ]
}
