// What page tests do in a player's place, and how they read the page back.
import test_tabs { BrowserTab, css, open_tab, wait }
import ./geometry { Point }

// This strip opens to shape B, with a notch in segment 1.
pub const hatchling = "/?strip=hatchling-1"

// This one is folded right, left and right. It opens to shape D, with notches in segments 2, 3
// and 6. Shape A has fold 2 reversed, B has folds 2 and 3 swapped, and C has fold 3 reversed.
pub const whelp = "/?strip=whelp-2"

// This one is folded left, left, right, left and left, and opens to B, with 3, 6, 22 and 27.
pub const dragon = "/?strip=dragon-1"

// Few frames make for quick tests.
pub fn open_game(address: Str, browser: Str = "tab") -> BrowserTab {
  tab = open_tab(address, browser: browser)
  tab.set_frame_rate(5)
  tab
}

pub fn predict(tab: BrowserTab, shape: Str, segments: [Int]) {
  tab.click("Shape {shape}")
  for segment in segments { tab.click("Segment {segment}") }
}

pub fn unfold(tab: BrowserTab) {
  tab.click("Unfold it")
  wait(10s)
}

// The strip's name, as it is in the link that Share copies.
pub fn shared_code(tab: BrowserTab) -> Text {
  tab.click("Share")
  (tab.copied() else "").cut('=').1 else panic("the link has no strip in it")
}

// The stars are each level's, from Hatchling up.
pub data Score { stars: List<Int> = [0, 0, 0, 0, 0], streak: Int = 0, best: Int = 0 }

// The score that's on show. A star only counts if it's solid, and the rest have to be hollow.
pub fn score(tab: BrowserTab) -> Score {
  earned = tab.texts(css(".earned"))
  stars = earned.map(text => text.char_count())
  expect earned == stars.map(count => "★".repeat(count))
  expect tab.texts(css(".stars")) == stars.map(count => "★".repeat(count) + "☆".repeat(3 - count))

  figures = tab.texts(css("dd"))
  [streak, best] = figures.filter_map(text => text.to_int()) else panic("there's no streak or best")
  expect figures == ["{streak}", "{best}"]
  Score { stars, streak, best }
}

pub fn level_on(tab: BrowserTab) -> List<Text> { tab.texts(css("[aria-pressed=true] b")) }

// The numbers of the segments that are marked, from the pin.
pub fn marked(tab: BrowserTab) -> List<Int> {
  List
    .filled_by(tab.count(css(".segment")), segment => segment + 1)
    .filter(segment => tab.attribute("Segment {segment}", "aria-checked") == "true")
}

pub fn verdict(tab: BrowserTab) -> List<Text> { tab.texts(css(".verdict h2, .verdict p")) }

// The x and the y of each point on an SVG path.
pub fn numbers_in(path: Str) -> List<F64> {
  path[1..].replace(",", " ").words().list().filter_map(word => word.to_float())
}

// Reads a drawn line back as the compass directions of its straight parts, which are much longer
// than the pieces of its corners.
pub fn compass(tab: BrowserTab, selector: Str) -> Text {
  numbers = numbers_in(tab.attribute(css(selector), "d") else panic("{selector} isn't a path"))
  var letters = ""
  for i in 2..numbers.size by 2 {
    (dx, dy) = (numbers[i] - numbers[i - 2], numbers[i + 1] - numbers[i - 1])
    if dx.abs() > 25.0 {
      letters.add(if dx > 0.0 { "E" } else { "W" })
    }

    if dy.abs() > 25.0 {
      letters.add(if dy > 0.0 { "S" } else { "N" })
    }
  }

  letters
}

// Which way the arrow on a button points, going by its head. The two heads are a "<" whose tip is
// at x = 4 and a ">" whose tip is at x = 20, in a box that's 24 across.
pub fn arrow_on(tab: BrowserTab, selector: Str) -> Text {
  path = tab.attribute(css("{selector} svg path"), "d") else panic("{selector} has no icon")
  if path.contains("M9 14 4 9l5-5") { return "left" }
  if path.contains("M15 14l5-5-5-5") { return "right" }
  panic("{selector} has an arrow that hasn't been looked at: {path}")
}

// Where an element has been moved to by its "translate(x,y)".
pub fn place(tab: BrowserTab, target: Str) -> Point {
  transform = tab.attribute(target, "transform") else panic("{target} hasn't been moved")
  numbers = transform.cut(')').0.replace("translate(", "").replace(",", " ")
  [x, y] = numbers.words().list().filter_map(word => word.to_float()) else panic("not a point")
  Point { x, y }
}

// Answers a working's question with a turn, and by moving a notch to each of these arms.
pub fn answer(tab: BrowserTab, turn: Str, arms: [Int]) {
  tab.click("Turn {turn}")
  for arm in arms { tab.click("Move a notch to arm {arm}") }
}

pub fn open_fold(tab: BrowserTab, turn: Str, arms: [Int]) {
  answer(tab, turn, arms)
  tab.click("Open it")
  wait(2s)
}

pub fn work_out(tab: BrowserTab, turn: Str, arms: [Int]) {
  open_fold(tab, turn, arms)
  tab.click("Go on")
}

pub fn tallies(tab: BrowserTab) -> List<Text> { tab.texts(css(".tally")) }

// The count on each arm of the notebook's drawing, or "" if it has none.
pub fn counts(tab: BrowserTab, arms: Int) -> List<Text> {
  List.filled_by(arms, arm => tab.texts(css(".count[data-arm='{arm + 1}']")).join(""))
}

// The center of the ring that's drawn in ".mat" or in ".sketch".
pub fn ring_in(tab: BrowserTab, drawing: Str) -> Point {
  ring = "{drawing} .ring"
  Point { x: number(tab, ring, "cx"), y: number(tab, ring, "cy") }
}

fn number(tab: BrowserTab, selector: Str, name: Str) -> F64 {
  (tab.attribute(css(selector), name) else "").to_float() else panic("{selector} has no {name}")
}
