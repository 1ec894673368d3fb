import clock { FakeRandom }
import json
import test_tabs { BrowserTab, css, wait }
import ./player {
  Score, hatchling, level_on, open_game, predict, score, shared_code, unfold, whelp,
}

with test_tabs

fn solve_whelp(tab: BrowserTab) {
  tab.visit(whelp)
  predict(tab, "D", [2, 3, 6])
  unfold(tab)
}

test "each level deals as many folds as it says, and is remembered" {
  tab = open_game(whelp)
  for (level, folds) in [
    ("Dragon", 5), ("Hatchling", 2), ("Whelp", 3), ("Drake", 4), ("Wyvern", 4),
  ] {
    tab.click(level)
    expect tab.count(css(".step")) == 2 * folds + 1
    expect tab.texts(css("[aria-pressed=true] small"))[0].starts_with("{folds} folds")
  }

  tab.reload()
  expect level_on(tab) == ["Wyvern"]
}

test "a star is earned once, and isn't shown until the strip has opened" {
  tab = open_game(whelp)
  predict(tab, "D", [2, 3, 6])
  tab.click("Unfold it")
  wait(2s)
  expect score(tab) == Score {}
  wait(5s)
  expect score(tab) == Score { stars: [0, 1, 0, 0, 0], streak: 1, best: 1 }
  solve_whelp(tab)
  expect score(tab) == Score { stars: [0, 1, 0, 0, 0], streak: 1, best: 1 }
}

test "a miss ends the streak even if the player walks away from it" {
  tab = open_game(whelp)
  solve_whelp(tab)
  tab.visit(hatchling)
  predict(tab, "A", [1])
  tab.click("Unfold it")
  tab.click("Drake")
  expect score(tab) == Score { stars: [0, 1, 0, 0, 0], streak: 0, best: 1 }
  wait(20s)
  expect tab.count(css(".verdict")) == 0 and tab.value("Move the paper") == "5000"
}

test "a second try earns nothing" {
  tab = open_game(whelp)
  predict(tab, "A", [2, 3, 6])
  unfold(tab)
  tab.click("Try again")
  tab.click("Shape D")
  unfold(tab)
  expect score(tab) == Score {}
}

test "three stars, even from different tabs, lead on to the next level" {
  tabs = [open_game("/?strip=whelp-1"), open_game(whelp), open_game("/?strip=whelp-4")]
  predict(tabs[0], "A", [2, 3, 7])
  predict(tabs[1], "D", [2, 3, 6])
  predict(tabs[2], "C", [4, 5, 8])
  for tab in tabs { tab.click("Unfold it") }
  wait(10s)
  for tab in tabs {
    expect score(tab) == Score { stars: [0, 3, 0, 0, 0], streak: 3, best: 3 }
  }

  tabs[2].click("On to Drake")
  expect level_on(tabs[2]) == ["Drake"]
}

test "a second try earns nothing, even if another tab has scored in between" {
  tab = open_game(whelp)
  predict(tab, "A", [2, 3, 6])
  unfold(tab)
  other = open_game(hatchling)
  predict(other, "B", [1])
  unfold(other)
  tab.click("Try again")
  tab.click("Shape D")
  unfold(tab)
  expect score(tab) == Score { stars: [1, 0, 0, 0, 0], streak: 1, best: 1 }
}

test "a strip whose answer was shown earns nothing later, when its link is opened again" {
  tab = open_game(whelp)
  predict(tab, "A", [2, 3, 6])
  unfold(tab)
  tab.click("Show the answer")
  tab.visit(hatchling)
  predict(tab, "B", [1])
  unfold(tab)
  solve_whelp(tab)
  expect score(tab) == Score { stars: [1, 0, 0, 0, 0], streak: 1, best: 1 }
}

// The strips that a new tab deals, as it opens and for New strip. Its luck is always the same.
fn first_deals(saved: Text?) -> List<Text> {
  with Random = FakeRandom() {
    tab = open_game("/", browser: saved else "new")
    tab.store(:local, "progress", saved)
    tab.reload()
    first = shared_code(tab)
    tab.click("New strip")
    [first, shared_code(tab)]
  }
}

test "a strip that's been tried isn't dealt again by chance" {
  codes = first_deals(none)
  expect first_deals("\{}") == codes
  expect first_deals(json.fill(`{"tried":?}`, codes)).all(code => not codes.has(code))
}
