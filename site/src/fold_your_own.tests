import random
import test_tabs { BrowserTab, css, wait }
import ./helpers { turns }
import ./pairwise { is_impossible, resting_pose }
import ./player { arrow_on, compass, numbers_in, open_game, predict, verdict, whelp }

with test_tabs

const impossible = "Real paper couldn't lie like this: it would pass through itself."

fn open_fold_your_own() -> BrowserTab {
  tab = open_game(whelp)
  tab.click("Fold your own")
  tab
}

fn after(tab: BrowserTab, button: Str) -> (Text, Text) {
  tab.click(button)
  wait(2s)
  (tab.texts(css(".caption"))[0], compass(tab, ".edge"))
}

test "each fold doubles the segments, and the drawing follows" {
  tab = open_fold_your_own()
  expect after(tab, "Flat strip") == ("A flat strip, waiting for its first fold.", "N")
  expect tab.is_disabled("Undo a fold")
  expect after(tab, "Fold right") == ("1 fold makes 2 segments.", "NE")
  expect after(tab, "Fold left") == ("2 folds make 4 segments.", "NWNE")
  expect after(tab, "Fold right") == ("3 folds make 8 segments.", "NENWNESE")
  expect after(tab, "Reverse fold 2, now left") == ("3 folds make 8 segments.", "NESESWSE")
  expect after(tab, "Undo a fold") == ("2 folds make 4 segments.", "NESE")
}

test "presses in the middle of a change aren't lost" {
  tab = open_fold_your_own()
  for button in ["Flat strip", "Fold right", "Fold right", "Undo a fold"] {
    tab.click(button)
    wait(300ms)
  }

  expect after(tab, "Fold left") == ("2 folds make 4 segments.", "NWNE")
}

test "patterns have ten folds, which is the most there can be" {
  tab = open_fold_your_own()
  expect after(tab, "Alternating").0 == "10 folds make 1,024 segments."
  expect tab.texts(css(".fold small"))[..3] == ["left", "right", "left"]
  expect tab.is_disabled("Fold left") and tab.is_disabled("Fold right")
  tab.click("Always left")
  expect tab.count(css(".fold small", text: "left")) == 10
}

test "creases that are opened all the way leave the strip straight" {
  tab = open_fold_your_own()
  for button in ["Flat strip", "Fold left"] { tab.click(button) }
  tab.type("Crease angle", "180")
  wait(2s)
  expect tab.is_visible("Open each crease to 180°") and compass(tab, ".edge") == "NN"
  expect after(tab, "Right angle").1 == "NW"
}

test "a puzzle waits while the player is away, and doesn't hear its keys" {
  tab = open_game(whelp)
  predict(tab, "D", [2, 3, 6])
  tab.click("Fold your own")
  for key in ["a", "n"] { tab.press(key) }
  tab.click("Puzzles")
  tab.press("u")
  wait(6s)
  expect verdict(tab)[0] == "You saw it coming"
}

test "the folds and the angle outlast a visit to the puzzles, but not a reload" {
  tab = open_fold_your_own()
  expect_as_it_opens(tab)
  tab.click("Reverse fold 3, now left")
  tab.type("Crease angle", "120")
  tab.click("Zoom in")
  expect tab.is_enabled("Zoom out")
  for button in ["Puzzles", "Drake", "Fold your own"] { tab.click(button) }
  expect folds_on(tab) == turns("LLRLLLLL") and tab.value("Crease angle") == "120"
  expect tab.is_disabled("Zoom out")
  tab.reload()
  tab.click("Fold your own")
  expect_as_it_opens(tab)
}

fn expect_as_it_opens(tab: BrowserTab) {
  expect folds_on(tab) == turns("LLLLLLLL") and tab.value("Crease angle") == "90"
  expect tab.is_visible("8 folds make 256 segments.")
}

test "the paper glides to its new folds, or with less motion is there at once" {
  is_reduced = each(true, false)
  tab = open_fold_your_own()
  tab.set_reduced_motion(is_reduced)
  for button in ["Flat strip", "Fold left"] { tab.click(button) }
  var drawings = List<Text?>()
  for pause in [400ms, 1600ms, 1s] {
    drawings.push(tab.attribute(css(".edge"), "d"))
    wait(pause)
  }

  // It's read at once, partway through a glide, and after two seconds.
  expect Set.of(drawings).size == if is_reduced { 1 } else { 3 }
  expect tab.attribute(css(".edge"), "d") == drawings[2] and compass(tab, ".edge") == "NW"
}

test "the arrows point the way that each fold goes, or would go" {
  tab = open_fold_your_own()
  tab.click("Flat strip")
  for (place, way) in [(1, "left"), (2, "right")] {
    button = ".row .primary:nth-child({place})"
    expect tab.texts(css(button)) == ["Fold {way}"] and arrow_on(tab, button) == way
    tab.click(css(button))
    expect arrow_on(tab, "[aria-label='Reverse fold {place}, now {way}']") == way
  }

  tab.click("Reverse fold 1, now left")
  expect arrow_on(tab, ".fold:first-child") == "right"
}

// It has to be in a status region, where a screen reader gets it too.
fn says_impossible(tab: BrowserTab) -> Bool {
  wait(2s)
  is_said = tab.texts(css("[role=status]")).has(impossible)
  expect tab.is_visible(impossible) == is_said
  is_said
}

test "the sentence about real paper comes and goes with the folds and the angle" {
  tab = open_fold_your_own()
  tab.click("Flat strip")
  for _ in 0..4 { tab.click("Fold left") }
  tab.type("Crease angle", "75")
  expect says_impossible(tab)
  tab.click("Undo a fold")
  for degrees in ["60", "75"] {
    expect not says_impossible(tab)
    tab.type("Crease angle", degrees)
  }

  tab.click("Fold left")
  expect says_impossible(tab)
  tab.click("Right angle")
  expect not says_impossible(tab)
}

test "each pattern crosses itself at its own angles" {
  (pattern, crossing, clear) = each(
    ("Always left", ["60", "89", "93"], ["90", "100", "180"]),
    ("Alternating", ["60", "75", "89"], ["90", "93", "179"]),
  )
  tab = open_fold_your_own()
  tab.click(pattern)
  for degrees in crossing[..] + clear {
    tab.type("Crease angle", degrees)
    expect says_impossible(tab) == crossing.has(degrees)
  }
}

test "the sentence about real paper covers no paper, and moves nothing as it comes and goes" {
  set_time_limit(120s)
  (width, height) = each((390, 800), (320, 640), (1280, 800))
  tab = open_fold_your_own()
  tab.resize(width, height)
  tab.type("Crease angle", "93")
  expect not says_impossible(tab)
  (slider, window) = (tab.bounding_box("Crease angle"), tab.bounding_box(css(".window")))
  for (degrees, crosses) in [("89", true), ("90", false)] {
    tab.type("Crease angle", degrees)
    expect says_impossible(tab) == crosses and not tab.overflows_horizontally(css("html"))
    expect tab.bounding_box("Crease angle") == slider and tab.bounding_box(css(".window")) == window
    if crosses {
      expect tab.bounding_box(css(".board [role=status]")).y >= window.y + window.height
    }
  }
}

// Presses any of the buttons that change the folds.
fn refold_at_random(tab: BrowserTab, edit rng: random.Rng) {
  folds = folds_on(tab)
  var buttons: List<Text> = [
    ["Always left", "Alternating", "Surprise me", "Flat strip"][rng.below(4)],
  ]
  if folds.size < most_folds { buttons += ["Fold left", "Fold right"] }
  if folds.size > 0 {
    fold = rng.below(folds.size)
    buttons += ["Undo a fold", "Reverse fold {fold + 1}, now {folds[fold].name}"]
  }

  tab.click(buttons[rng.below(buttons.size)])
}

fn folds_on(tab: BrowserTab) -> List<Turn> {
  turns(tab.texts(css(".fold small")).map(name => name.first_bytes(1).upper_ascii()).join(""))
}

test "whatever is pressed, the sentence shows just when the paper that's drawn crosses itself" {
  set_time_limit(120s)
  var rng = random.new(1), degrees = 90, times_said = 0
  tab = open_fold_your_own()
  tab.click("Flat strip")
  for _ in 0..80 {
    if rng.chance(0.6) {
      refold_at_random(tab, edit rng)
    } else {
      degrees = 60 + rng.below(if rng.chance(0.8) { 40 } else { 121 })
      tab.type("Crease angle", "{degrees}")
    }

    is_said = says_impossible(tab)
    expect is_said == is_impossible(folds_on(tab), degrees)
    if is_said { times_said += 1 }

    // The model has judged the very line that's on the mat.
    drawn = numbers_in(tab.attribute(css(".edge"), "d") else "")
    judged = numbers_in(opened_scene(resting_pose(folds_on(tab), degrees)).wall.edge)
    expect drawn.size == judged.size
    for i, number in drawn { expect number.is_near(judged[i], 0.11) }
  }

  expect 20 <= times_said <= 60
}

fn is_in_view(tab: BrowserTab, selector: Str) -> Bool {
  (box, window) = (tab.bounding_box(css(selector)), tab.bounding_box(css(".window")))
  window.x <= box.x <= window.x + window.width - box.width
    and window.y <= box.y <= window.y + window.height - box.height
}

test "new folds zoom all the way out, and a new angle doesn't" {
  set_time_limit(120s)
  tab = open_fold_your_own()
  picture = css(".window svg[role=img]")
  whole = tab.bounding_box(picture)
  for _ in 0..5 { tab.press_in("Zoom in", "enter") }
  wait(1s)
  zoomed = tab.bounding_box(picture)
  tab.type("Crease angle", "120")
  wait(1s)
  expect tab.bounding_box(picture) == zoomed and zoomed.width > 7.0 * whole.width
  _ = after(tab, "Flat strip")
  expect tab.bounding_box(picture) == whole
  _ = after(tab, "Zoom in")
  expect not is_in_view(tab, ".edge")
  expect after(tab, "Fold left").0 == "1 fold makes 2 segments."
  expect is_in_view(tab, ".edge") and is_in_view(tab, ".pin")
}

// The buttons are read from the page, so one that's added later is tried too. Each is pressed
// twice, since a pattern's second press leaves the folds as they were.
test "every button that folds zooms all the way out, and the angle's doesn't" {
  set_time_limit(120s)
  tab = open_fold_your_own()
  for button in [css(".fold:first-child")] + tab.texts(css(".notebook button:not(.fold)")) {
    for step in ["Flat strip", "Fold left", "Fold right"] { tab.click(step) }
    for _ in 0..2 {
      tab.click("Zoom in")
      tab.type("Crease angle", "120")
      expect tab.is_enabled("Zoom out")
      tab.click(button)
      expect tab.is_enabled("Zoom out") == (button == "Right angle")
    }
  }
}
