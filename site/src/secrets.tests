// Nothing gives the answer away before "Unfold it" or "Open it". These tests read the notebook's
// markup, and compare parts that have to be alike, so they needn't know what a hint would look
// like.
import test_tabs { BrowserTab, css, wait }
import ./player { open_game, whelp, work_out }
import ./puzzle { Level, Puzzle, deal }
import ./words

with test_tabs

// A test can't list an element's attributes, so it asks for each of these.
const attribute_names = """
  id class style title hidden inert disabled autofocus tabindex role type name value checked for
  aria-label aria-description aria-describedby aria-checked aria-current aria-selected aria-pressed
  aria-hidden aria-disabled aria-invalid viewBox transform d points r rx ry cx cy x y width height
  fill fill-opacity stroke stroke-width stroke-dasharray stroke-opacity opacity visibility display
  """

// A line for the element and for each one inside it, with its text and its attributes.
fn markup(tab: BrowserTab, selector: Str, except: [Str] = []) -> List<Text> {
  in_use = attribute_names.words().list().filter(name => {
    not except.has(name) and tab.count(css("{selector}[{name}], {selector} [{name}]")) > 0
  })

  lines_for(tab, selector, in_use)
}

fn lines_for(tab: BrowserTab, selector: Str, names: [Str]) -> List<Text> {
  var line = tab.texts(css("{selector}:not(input)")).join("")
  for name in names {
    if tab.attribute(css(selector), name) is some(value) { line.add(" {name}={value}") }
  }

  var lines: List<Text> = [line]
  for child in 1..=tab.count(css("{selector} > *")) {
    lines.append(lines_for(tab, "{selector} > :nth-child({child})", names))
  }

  lines
}

// Two puzzles that offer the same cards and ask for as many marks, but share no part of an answer.
fn twins(level: Level) -> (Puzzle, Puzzle) {
  var earlier = List<Puzzle>()
  for seed in 0..5000 {
    puzzle = deal(level, seed)
    if earlier.first_where(other => are_twins(other, puzzle)) is some(twin) {
      return (twin, puzzle)
    }

    earlier.push(puzzle)
  }

  panic("no two puzzles are twins")
}

fn are_twins(a: Puzzle, b: Puzzle) -> Bool {
  a.snip.layers == b.snip.layers
    and a.answer() != b.answer()
    and not a.strip.notches.any(notch => b.strip.notches.has(notch))
    and a.choices.map(choice => choice.folds) == b.choices.map(choice => choice.folds)
}

test "twin puzzles have the same notebook, even when a prediction is right for just one" {
  set_time_limit(5m)
  (one, other) = twins(each(Level.all))
  tabs = [one, other].map(puzzle => open_game("/?strip={puzzle.code()}"))
  marks = one.strip.notches.map(segment => "Segment {segment + 1}")

  // First nothing, then the shape of one twin with a notch of the other, and then a whole answer.
  stages: List<List<Text>> = [
    [],
    ["Shape {words.letter(other.answer())}", marks[0]],
    ["Shape {words.letter(one.answer())}"] + marks[1..],
  ]

  for clicks in stages {
    for tab in tabs {
      for target in clicks { tab.click(target) }
    }

    expect markup(tabs[0], "#notebook") == markup(tabs[1], "#notebook")
  }
}

test "the right card and the notched segments look like the others" {
  // On the Drake, D makes two mistakes.
  (address, segment_count) = each((whelp, 8), ("/?strip=drake-0", 16))
  tab = open_game(address)
  chosen = each("", "A", "B", "C", "D")
  if chosen != "" { tab.click("Shape {chosen}") }

  // A card has its own letter and shape, and nothing else.
  var cards = Set<List<Text>>()
  for place, letter in ["A", "B", "C", "D"] {
    if letter == chosen { continue }
    own = ["aria-label", "aria-description", "viewBox", "d"]
    lines = markup(tab, ".cards label:nth-child({place + 1})", except: own)
    cards.add(lines.map(line => line.strip_prefix(letter) else line))
  }

  expect cards.size == 1
  if chosen == "" { return }

  // A segment has its own name and place, and Tab stops at the first.
  segments = List.filled_by(segment_count, segment => {
    markup(tab, "#segment-{segment}", except: ["id", "aria-label", "transform", "tabindex"])
  })

  expect Set.of(segments).size == 1 and segments[0].any(line => line.contains(" r=11"))
}

// Two puzzles that have the same snip and open alike, until they come to this fold.
fn twins_until(level: Level, fold: Size) -> List<Puzzle> {
  one = deal(level, 1)
  for seed in 0..50_000 {
    other = deal(level, seed)
    (a, b) = (one.strip.folds, other.strip.folds)
    if other.snip == one.snip and a[fold] != b[fold] and a[fold + 1..] == b[fold + 1..] {
      return [one, other]
    }
  }

  panic("no puzzle is its twin")
}

test "a working's notebook is the same whichever way the fold went, until that has opened" {
  set_time_limit(5m)
  fold = each(2, 1, 0)
  tabs = twins_until(:whelp, fold).map(puzzle => open_game("/?strip={puzzle.code()}"))
  for tab in tabs {
    tab.click("Work it out")
    for _ in fold..2 { work_out(tab, "left", []) }
  }

  for target in ["Turn left", "Open it"] {
    expect markup(tabs[0], "#notebook") == markup(tabs[1], "#notebook")
    for tab in tabs { tab.click(target) }
  }

  wait(1s)
  expect markup(tabs[0], "#notebook") == markup(tabs[1], "#notebook")
  wait(1s)
  expect tabs[0].texts(css(".verdict")) != tabs[1].texts(css(".verdict"))
}
