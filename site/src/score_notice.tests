import test_tabs { BrowserTab, css, wait }
import ./player { Score, dragon, open_game, predict, score, unfold, whelp }

with test_tabs

const score_notice = "Your saved score couldn't be read, so it starts again from nothing."
const link_notice = "That link doesn't name a strip, so here's a new one."

fn notices(tab: BrowserTab) -> List<Text> { tab.texts(css(".alert [role=alert]")) }

// The tab has earned a star at Dragon, and this is what it saved.
fn with_a_star() -> (BrowserTab, Text) {
  tab = open_game(dragon)
  predict(tab, "B", [3, 6, 22, 27])
  unfold(tab)
  expect score(tab) == Score { stars: [0, 0, 0, 0, 1], streak: 1, best: 1 }
  (tab, tab.stored(:local, "progress") else panic("nothing was saved"))
}

fn open_with_score_cut_short(address: Str) -> BrowserTab {
  (tab, saved) = with_a_star()
  tab.store(:local, "progress", saved.first_bytes(30))
  tab.visit(address)
  tab
}

test "a damaged score is set aside, and play starts again at Hatchling" {
  tab = open_game("/")
  tab.store(:local, "progress", `{"level":"kitten","stars":{"whelp":9}}`)
  tab.reload()
  expect tab.count(css(".step")) == 5 and score(tab) == Score {}
}

test "a score that can't be read is reported, until a reload after a new one has been saved" {
  tab = open_with_score_cut_short(whelp)
  expect notices(tab) == [score_notice] and score(tab) == Score {}
  predict(tab, "D", [2, 3, 6])
  unfold(tab)
  tab.click("Fold your own")
  expect notices(tab) == [score_notice]
  tab.reload()
  expect notices(tab).is_empty()
  expect score(tab) == Score { stars: [0, 1, 0, 0, 0], streak: 1, best: 1 }
}

test "with a damaged link too, both notices show, and dismissing either leaves the other" {
  tab = open_with_score_cut_short("/?strip=nonsense")
  expect notices(tab) == [link_notice, score_notice]
  (place, left) = each((1, score_notice), (2, link_notice))
  tab.click(css(".alert:nth-child({place}) button"))
  expect notices(tab) == [left]
  expect notices(open_game("/?strip=nonsense", browser: "fresh")) == [link_notice]
}

test "however a score is damaged, it's either all there or reported lost" {
  set_time_limit(120s)
  (tab, saved) = with_a_star()
  whole = score(tab)
  var texts = List.filled_by(saved.size + 1, size => Text(saved[..size]))
  texts += ["null", "[]", "{saved}x", "{saved} "]
  for (part, damaged) in [(`"dragon":1`, `"dragon":4`), (":1,", ":-1,"), ("hatchling", "kitten")] {
    texts.push(saved.replace(part, damaged))
  }

  for text in texts {
    tab.store(:local, "progress", text)
    tab.reload()
    is_whole = text.trim() == saved
    expect score(tab) == if is_whole { whole } else { Score {} }
    expect tab.is_visible(score_notice) == not is_whole
  }
}

test "a first visit, or an older score that can be read, gets no notice" {
  tab = open_game("/")
  expect notices(tab).is_empty()
  older = `{"level":"drake","stars":{"whelp":2},"streak":1,"best_streak":4,"last_scored":"whelp-7"}`
  tab.store(:local, "progress", older)
  tab.reload()
  expect notices(tab).is_empty()
  expect score(tab) == Score { stars: [0, 2, 0, 0, 0], streak: 1, best: 4 }
}

test "the notice stays whatever is played, in this tab or another, until it's dismissed" {
  tab = open_with_score_cut_short(whelp)
  other = open_game(dragon)
  other.click("Work it out")
  for button in [
    "New strip",
    "Back to the last strip",
    "Work it out",
    "Drake",
    "Fold your own",
    "Puzzles",
  ] {
    tab.click(button)
    wait(1m)
    expect notices(tab) == [score_notice]
  }

  tab.click("Dismiss")
  tab.click("New strip")
  expect notices(tab).is_empty() and notices(other) == [score_notice]
  expect notices(open_game("/")).is_empty()
}

test "the notice comes back for as long as no new score has been saved" {
  tab = open_with_score_cut_short(whelp)
  tab.click("Dismiss")
  tab.reload()
  expect notices(tab) == [score_notice]

  // A score that starts from nothing is at Hatchling already, so going there saves nothing.
  (button, saves) = each(("Hatchling", false), ("Drake", true), ("Work it out", true))
  damaged = tab.stored(:local, "progress")
  tab.click(button)
  tab.reload()
  expect (tab.stored(:local, "progress") != damaged) == saves and notices(tab).is_empty() == saves
}
