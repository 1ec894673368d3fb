import test_tabs { BrowserTab, css, open_tab, role, wait }
import ./player { answer, dragon, hatchling, open_game, predict, unfold, verdict, whelp, work_out }
import ./puzzle { Level }

with test_tabs

test "a whole round can be played by keys, and those that don't apply do nothing" {
  tab = open_game(whelp)
  for key in ["u", "d", "u"] { tab.press(key) }
  expect tab.is_checked("Shape D")
  tab.focus("Segment 2")
  for key in ["space", "right", "space", "right", "right", "right", "space", "u", "a", "r", "u"] {
    tab.press(key)
  }

  wait(5s)
  expect verdict(tab)[0] == "You saw it coming"
  tab.press("r")
  expect tab.attribute("Fold 1 right", "aria-current") == "step"
  tab.press("n")
  expect verdict(tab).is_empty() and tab.count(css("input:checked")) == 0
}

test "the help leaves a half-made prediction alone" {
  tab = open_game(whelp)
  predict(tab, "D", [2])
  tab.click("How to play")
  tab.press("n")
  expect tab.count(role(:dialog)) == 1 and tab.has_text(role(:dialog), "Work it out")
  tab.click("Got it")
  expect tab.count(role(:dialog)) == 0 and tab.is_visible("Mark 2 more segments.")
}

test "the help lists a key for each shape that the level has" {
  (address, shapes) = each((hatchling, "A B"), (dragon, "A B C D"))
  tab = open_game(address)
  for button in ["How to play", "Keys"] { tab.click(button) }
  choosing = shapes.words().list().map(shape => "Choose shape {shape}")
  expect tab.texts(css(".help dt")) == choosing + ["Unfold it", "Replay", "New strip"]
}

test "a shared link gives a friend the same strip" {
  tab = open_game(whelp)
  tab.click("Dragon")
  expect not tab.address().contains("strip")
  tab.click("Share")
  link = tab.copied() else ""
  expect link.starts_with("http") and tab.is_visible("Copied a link to this very strip.")
  friend = open_tab("/?{link.cut('?').1 else ""}", browser: "friend")
  for each_tab in [tab, friend] { each_tab.type("Move the paper", "6000") }
  expect friend.attribute(css(".edge"), "d") == tab.attribute(css(".edge"), "d")
  expect friend.screen().contains("of 32")
}

test "New strip never deals the same strip twice running" {
  tab = open_game("/")
  var previous = ""
  for _ in 0..30 {
    tab.click("New strip")
    tab.type("Move the paper", "3000")
    strip = tab.texts(css(".step small, .caption")).join(" ")
    expect strip != previous
    previous = strip
  }
}

test "with less motion, the paper is only ever drawn at rest" {
  tab = open_game(whelp)
  tab.set_reduced_motion(true)
  tab.reload()
  var drawings = Set<Text>()
  for _ in 0..30 {
    drawings.add(tab.attribute(css(".edge"), "d") else "")
    wait(200ms)
  }

  // The strip is flat, folded once, twice and three times, and then snipped.
  expect drawings.size == 5
}

test "the hardest level fits a phone, and the mat comes into view to unfold" {
  tab = open_game("/?strip=dragon-1")
  tab.resize(340, 640)
  predict(tab, "B", [3, 6, 22, 27])
  expect not tab.overflows_horizontally(css("html"))
  tab.click("Unfold it")
  wait(1s)
  expect 0.0 <= tab.bounding_box(css("#mat")).y < 200.0
  wait(8s)
  expect verdict(tab)[0] == "You saw it coming" and not tab.overflows_horizontally(css("html"))
}

test "a fold can be worked out by keys alone" {
  tab = open_game(whelp)
  tab.press_in("Work it out", "enter")
  for key in ["tab", "right", "tab", "tab", "space", "space", "space", "tab", "tab", "enter"] {
    tab.press(key)
  }

  wait(2s)
  expect tab.texts(css("[role=status] h2")) == ["Right"]
  for key in ["tab", "enter"] { tab.press(key) }
  expect tab.is_focused(css("h2", text: "Open fold 2: 2 arms become 4"))
}

// Misses have the most to say.
test "on a phone, each question is in sight, and then the fold opens above its whole result" {
  set_time_limit(120s)
  turn = each("left", "right")
  tab = open_game(dragon)
  tab.resize(390, 800)
  for button in ["Work it out", "Go on", "Go on", "Go on", "Go on"] {
    tab.click(button)
    wait(1s)
    expect is_in_sight(tab, "#notebook") and not tab.overflows_horizontally(css("html"))
    answer(tab, turn, [])
    tab.click("Open it")
    wait(400ms)
    expect is_in_sight(tab, "#mat")
    wait(2s)
    expect is_in_sight(tab, "#mat") and is_in_sight(tab, ".verdict.stopped")
  }
}

fn is_in_sight(tab: BrowserTab, selector: Str) -> Bool {
  box = tab.bounding_box(css(selector))
  box.y >= 0.0 and box.y + box.height <= 800.0
}

test "nothing panics, whatever is pressed" {
  set_time_limit(5m)
  open_game("/?strip={each(Level.all).name}-1").run_random_steps(80)
}

// Random presses seldom finish a prediction, so these start further on.
test "nothing panics, whatever is pressed after a wrong verdict or a right one" {
  set_time_limit(120s)
  tab = open_game("/?strip=dragon-1")
  predict(tab, each("A", "B"), [3, 6, 22, 27])
  unfold(tab)
  tab.run_random_steps(40)
}

test "nothing panics, whatever is pressed in Fold your own" {
  set_time_limit(120s)
  tab = open_game(whelp)
  for button in ["Fold your own", "Alternating"] { tab.click(button) }
  tab.run_random_steps(40)
}

test "nothing panics, whatever is pressed in the middle of a working" {
  set_time_limit(120s)
  tab = open_game(dragon)
  tab.click("Work it out")
  for _ in 0..3 { work_out(tab, "left", []) }
  answer(tab, "left", [11])
  tab.run_random_steps(40)
}
