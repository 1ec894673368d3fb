// A plain model of a working, by the rules in README.md. It splits piles of paper, as hands would,
// and stays apart from working.stet and layers.stet so that it can check them.
import test_tabs { BrowserTab, css }
import ./folding { Turn }
import ./player { tallies }
import ./puzzle { Puzzle }

pub data ByHand {
  // The folds that are still closed, and for each arm, whether each of its layers is clipped.
  folds: List<Turn>,
  arms: List<List<Bool>>,
  status: FoldStatus = :asking,
  turn: Turn? = none,

  // How many notches the player has moved out of each arm.
  moved: List<Int> = [0],
  right_before: Int = 0,
}

// How far the fold in question has got.
pub type FoldStatus = asking | opening | checked

pub fn ByHand.new(puzzle: Puzzle) -> ByHand {
  (skipped, layers) = (puzzle.snip.skipped, puzzle.snip.layers)
  packet = List.filled_by(1 << puzzle.level.folds, layer => skipped <= layer < skipped + layers)
  ByHand { folds: puzzle.strip.folds, arms: [packet] }
}

pub fn ByHand.true_turn(self) -> Turn { @folds[@folds.size - 1] }
pub fn ByHand.notches(self, arm: Int) -> Int { @arms[arm].count(it => it) }
pub fn ByHand.swinging(self, arm: Int) -> Int { @half(arm, @true_turn()).count(it => it) }
pub fn ByHand.is_finished(self) -> Bool { @status == :checked and @folds.size == 1 }

fn ByHand.half(self, arm: Int, side: Turn) -> List<Bool> {
  middle = @arms[arm].size / 2
  if side == :left { @arms[arm][..middle] } else { @arms[arm][middle..] }
}

pub fn ByHand.is_right(self) -> Bool {
  @turn == @true_turn() and @moved == List.filled_by(@arms.size, arm => @swinging(arm))
}

fn ByHand.right(self) -> Int {
  @right_before + (if @is_right() { 1 } else { 0 })
}

pub fn ByHand.next(self) -> ByHand {
  stayed = List.filled_by(@arms.size, arm => @half(arm, @true_turn().opposite()))
  swung = List.filled_by(@arms.size, arm => @half(arm, @true_turn()).reversed())
  ByHand {
    folds: @folds[..@folds.size - 1],
    arms: stayed + swung.reversed(),
    moved: List.filled(2 * @arms.size, 0),
    right_before: @right(),
  }
}

pub fn ByHand.answer(edit self, tab: BrowserTab, turn: Turn, moved: [Int]) {
  tab.click("Turn {turn.name}")
  for arm, count in moved {
    to = if count > @moved[arm] { 2 * @arms.size - arm } else { arm + 1 }
    for _ in 0..(count - @moved[arm]).abs() { tab.click("Move a notch to arm {to}") }
  }

  @turn = turn
  @moved = moved
}

pub fn ByHand.heading(self) -> Text? {
  match @status {
    :asking => none
    :opening => "Opening fold {@folds.size}…"
    :checked => if @is_right() { "Right" } else { "Not quite" }
  }
}

pub fn ByHand.expect_on(self, tab: BrowserTab, fold_count: Int) {
  buttons: List<Text> = match @status {
    :checked if @is_finished() => ["Next strip"]
    :checked => ["Go on", "Back to predicting"]
    else => []
  }

  expect tab.texts(css(".verdict button")) == buttons
  total = if @is_finished() { "You got {@right()} of {fold_count} right." } else { "" }
  expect tab.texts(css(".verdict b")).join("") == total
  if @status != :asking { return }

  expect tab.is_enabled("Open it") == (@turn is not none)
  for turn in Turn.all { expect tab.is_checked("Turn {turn.name}") == (@turn == turn) }
  var shares = List<Text>(), clipped = List<Text>()
  for arm, layers in @arms {
    if @notches(arm) == 0 { continue }
    shares.push("{@notches(arm) - @moved[arm]} in arm {arm + 1}")
    shares.push("{@moved[arm]} in arm {2 * @arms.size - arm}")
    for layer, is_clipped in layers {
      if is_clipped { clipped.push("{layer + 1}") }
    }
  }

  expect tallies(tab) == shares and tab.texts(css(".clipped")) == clipped
}
