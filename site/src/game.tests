// Random play at every level. After each move, the page is compared with a plain model of a game.
import random
import test_tabs { BrowserTab, css, wait }
import ./by_hand { ByHand }
import ./folding { segment_count }
import ./player { Score, open_game, score, shared_code, verdict }
import ./puzzle { deal, from_code }
import ./stages { Strip, first_contradiction }

with test_tabs

type Move =
  | choose_any
  | choose_right
  | mark_any
  | mark_right
  | mark_until_full
  | unfold
  | wait
  | seek
  | replay
  | retry
  | show_answer
  | new_strip
  | go_back
  | reload
  | reopen_earlier
  | look_away
  | work_it_out
  | answer_any
  | answer_right
  | open_fold
  | go_on
  | back_to_predicting

type Status = predicting | unfolding | stopped | solved | revealed | working(ByHand)

// A strip that was left while it was waiting for a prediction, or being worked out.
data Left { puzzle: Puzzle, status: Status, choice: Size?, marks: List<Size>, tries: Int }

// Marks and a working outrank a shape, which outranks nothing at all.
fn worth(status: Status, choice: Size?, marks: [Size]) -> Int {
  if status is :working(_) or marks.size > 0 { return 2 }
  if choice is none { 0 } else { 1 }
}

data Model {
  puzzle: Puzzle,
  status: Status = :predicting,
  choice: Size? = none,
  marks: List<Size> = [],
  tries: Int = 0,
  was_scored: Bool = false,

  // How many folds the latest prediction lets open, if it's wrong.
  stop: Int? = none,
  score: Score = Score {},
  score_on_show: Score = Score {},
  tried: List<Puzzle> = [],
  offer: Left? = none,
}

fn Model.stars(self) -> Int { @score.stars[Int(@puzzle.level)] }

fn Model.is_ready(self) -> Bool {
  @status == :predicting and @choice is not none and @marks.size == @puzzle.snip.layers
}

fn Model.is_opening(self) -> Bool {
  @status == :unfolding or (@status is :working(hand) and hand.status == :opening)
}

fn Model.is_missed(self) -> Bool {
  @status is :working(hand) and hand.status == :checked and not hand.is_right()
}

fn Model.latest_time(self) -> Int {
  folds = @puzzle.level.folds
  opened = match @status {
    :predicting => 0
    :revealed => folds
    :working(hand) => folds - hand.folds.size + (if hand.status == :asking { 0 } else { 1 })
    else => @stop else folds
  }

  1000 * (folds + 1 + opened)
}

fn Model.choose(edit self, tab: BrowserTab, choice: Size) {
  tab.press(["a", "b", "c", "d"][choice])
  if @status != :predicting or choice >= @puzzle.choices.size { return }
  @choice = choice
}

fn Model.can_mark(self) -> Bool { @status == :predicting and @choice is not none }

fn Model.mark(edit self, tab: BrowserTab, segment: Size) {
  tab.click("Segment {segment + 1}")
  others = @marks.filter(mark => mark != segment)
  @marks = if @marks.has(segment) { others } else { others + [segment] }
  if @marks.size > @puzzle.snip.layers { @marks = @marks[1..] }
  @offer = none
}

fn Model.unfold(edit self, tab: BrowserTab) {
  tab.press("u")
  if not @is_ready() { return }
  folds = @puzzle.choices[@choice else panic("it's ready")].folds
  @stop = first_contradiction(@puzzle.strip, Strip { folds, notches: @marks })?.opened
  @status = :unfolding
  @tries += 1
  @was_scored = not @tried.has(@puzzle)
  if not @was_scored { return }
  @tried.push(@puzzle)
  @score.streak = if @stop is none { @score.streak + 1 } else { 0 }
  @score.best = max(@score.best, @score.streak)
  if @stop is none { @score.stars[Int(@puzzle.level)] = min(@stars() + 1, 3) }
}

fn Model.start_over(edit self, take puzzle: Puzzle) {
  self = Model { puzzle, score: @score, tried: @tried }
}

fn Model.open_link(edit self, tab: BrowserTab, take puzzle: Puzzle) {
  tab.visit("/?strip={puzzle.code()}")
  @start_over(puzzle)
}

fn Model.deal_another(edit self, tab: BrowserTab, edit rng: random.Rng) {
  match rng.below(3) {
    0 => tab.press("n")
    1 => tab.click("New strip")
    else => tab.click(@puzzle.level.title)
  }

  is_outranked = @offer is some(earlier)
    and worth(earlier.status, earlier.choice, earlier.marks) > worth(@status, @choice, @marks)
  is_mid_working = @status is :working(hand) and not hand.is_finished()
  offer = if is_mid_working or (@status == :predicting and not is_outranked) {
    some(Left { puzzle: @puzzle, status: @status, choice: @choice, marks: @marks, tries: @tries })
  } else {
    @offer
  }

  @start_over(from_code(shared_code(tab)) else panic("the link doesn't name a strip"))
  @offer = offer
}

fn Model.go_back(edit self, tab: BrowserTab) {
  Left { puzzle, status, choice, marks, tries } = @offer.take() else return
  tab.click("Back to the last strip")
  expect shared_code(tab) == puzzle.code()
  self = Model { puzzle, status, choice, marks, tries, score: @score, tried: @tried }
}

fn Model.work(edit self, tab: BrowserTab, move: Move, edit rng: random.Rng) {
  :working(before) = @status else return
  var hand = copy before
  match (hand.status, move) {
    (:asking, :answer_any) => {
      moved = List.filled_by(hand.arms.size, arm => Int(rng.below(hand.notches(arm) + 1)))
      hand.answer(tab, Turn.all[rng.below(2)], moved)
    }
    (:asking, :answer_right) => {
      moved = List.filled_by(hand.arms.size, arm => hand.swinging(arm))
      hand.answer(tab, hand.true_turn(), moved)
    }
    (:asking, :open_fold) if hand.turn is not none => {
      tab.click("Open it")
      hand.status = :opening
    }
    (:checked, :go_on) if not hand.is_finished() => {
      tab.click("Go on")
      hand = hand.next()
    }
    (_, :back_to_predicting) if hand.status != :opening and not hand.is_finished() => {
      tab.click("Back to predicting")
      @status = :predicting
      return
    }
    else => {}
  }

  @status = :working(hand)
}

fn Model.play(edit self, tab: BrowserTab, move: Move, edit rng: random.Rng) {
  segments = segment_count(@puzzle.level.folds)
  match move {
    :choose_any => @choose(tab, rng.below(4))
    :choose_right => @choose(tab, @puzzle.answer())
    :mark_any => if @can_mark() { @mark(tab, rng.below(segments)) }
    :mark_right => while @can_mark()
        and @puzzle.strip.notches.first_where(it => not @marks.has(it)) is some(segment) {
      @mark(tab, segment)
    }
    :mark_until_full => while @can_mark() and not @is_ready() { @mark(tab, rng.below(segments)) }
    :unfold => @unfold(tab)
    :wait => {
      wait(10s)
      if edit @status is :working(hand) and hand.status == :opening { hand.status = :checked }
      if @status == :unfolding {
        @status = if @stop is none { :solved } else { :stopped }
        expect tab.value("Move the paper") == "{@latest_time()}"
      }
    }
    :seek => if not @is_opening() {
      time = 500 * rng.below(4 * @puzzle.level.folds + 3)
      tab.type("Move the paper", "{time}")
      expect tab.value("Move the paper") == "{min(time, @latest_time())}"
    }
    :replay => tab.press("r")
    :retry => if @status == :stopped {
      tab.click("Try again")
      @status = :predicting
    }
    :show_answer => if @status == :stopped {
      tab.click("Show the answer")
      @status = :revealed

      // The paper sets off at once, but the slider is too coarse to show its first few ticks.
      wait(400ms)
    }
    :new_strip => @deal_another(tab, edit rng)
    :go_back => @go_back(tab)
    :reload => @open_link(tab, copy @puzzle)
    :reopen_earlier => if not @tried.is_empty() {
      @open_link(tab, copy @tried[rng.below(@tried.size)])
    }
    :look_away => for mode in ["Fold your own", "Puzzles"] { tab.click(mode) }
    :work_it_out => if @status is :predicting | :stopped {
      tab.click("Work it out")
      @status = :working(ByHand(@puzzle))
      @offer = none
      @tried.push(@puzzle)
    }
    :answer_any | :answer_right | :open_fold | :go_on | :back_to_predicting =>
      @work(tab, move, edit rng)
  }

  if @status != :unfolding { @score_on_show = @score }
}

fn Model.expect_on(self, tab: BrowserTab) {
  @expect_score_on(tab)
  @expect_paper_on(tab)
  @expect_rings_on(tab)
  @expect_buttons_on(tab)
  @expect_verdict_on(tab)
  @expect_numbers_on(tab)
  if @status == :predicting { @expect_prediction_on(tab) }
  if @status is :working(hand) { hand.expect_on(tab, @puzzle.level.folds) }
}

fn Model.expect_score_on(self, tab: BrowserTab) {
  expect score(tab) == @score_on_show
  description = tab.attribute(@puzzle.level.title, "aria-description") else ""
  expect description.ends_with("{@score_on_show.stars[Int(@puzzle.level)]} of 3 stars")
}

fn time_on(tab: BrowserTab) -> Int {
  tab.value("Move the paper").to_int() else panic("the slider has no number")
}

fn Model.expect_paper_on(self, tab: BrowserTab) {
  time = time_on(tab)
  expect time <= @latest_time()

  // Once they're cut, the notches are there at every stage.
  if time >= 1000 * (@puzzle.level.folds + 1) {
    expect tab.count(css(".mat .notch")) == @puzzle.snip.layers
  }
}

fn Model.expect_rings_on(self, tab: BrowserTab) {
  time = time_on(tab)
  is_circled = @status is :unfolding | :stopped | :solved | :revealed
    and @stop is some(opened)
    and time == 1000 * (@puzzle.level.folds + 1 + opened)

  // A working's miss stays circled in the notebook, even if the paper is moved back.
  rings = if is_circled or (@is_missed() and time == @latest_time()) {
    2
  } else if @is_missed() {
    1
  } else {
    0
  }

  expect tab.count(css(".ring")) == rings
}

fn Model.expect_buttons_on(self, tab: BrowserTab) {
  expect tab.is_visible("Work it out") == (@status is :predicting | :stopped)
  has_star_to_lose = @status == :predicting and not @tried.has(@puzzle)
  expect tab.is_visible("This gives up the strip's star.") == has_star_to_lose
  expect tab.is_visible("Show the answer") == (@status == :stopped)
  expect tab.is_visible("Back to the last strip") == (@offer is not none)
  may_move_up = @status == :solved and @stars() == 3 and @puzzle.level != :dragon
  expect tab.texts(css(".verdict button")).any(label => label.starts_with("On to")) == may_move_up
}

fn Model.expect_verdict_on(self, tab: BrowserTab) {
  expect verdict(tab).first() == @heading()

  // Neither a color nor confetti gives the verdict away before it's spoken.
  is_green = @status == :solved or @heading() == "Right"
  is_red = @status == :stopped or @is_missed()
  expect tab.count(css(".confetti")) == if @status == :solved { 1 } else { 0 }
  expect tab.count(css(".verdict.solved")) == if is_green { 1 } else { 0 }
  expect tab.count(css(".verdict.stopped")) == if is_red { 1 } else { 0 }
}

fn Model.expect_prediction_on(self, tab: BrowserTab) {
  expect tab.is_enabled("Unfold it") == @is_ready()
  expect tab.count(css("input:checked")) == if @choice is none { 0 } else { 1 }
  if @choice is some(choice) {
    expect tab.is_checked("Shape {["A", "B", "C", "D"][choice]}")
  }

  expect tab.count(css("[aria-checked=true]")) == @marks.size
  for mark in @marks {
    expect tab.attribute("Segment {mark + 1}", "aria-checked") == "true"
  }
}

// Apart from a working's labels for its arms, a bare number in the drawing is the segment of a
// mark, or of a notch that's been revealed. Any other is a count, and those add up to the notches.
fn Model.expect_numbers_on(self, tab: BrowserTab) {
  numbers = tab.texts(css(".sketch text:not(.arm)"))
  for segment in numbers.filter_map(text => text.to_int()) {
    is_revealed = @status == :revealed and @puzzle.strip.notches.has(segment - 1)
    expect @status is not :working(_) and (@marks.has(segment - 1) or is_revealed)
  }

  counted = numbers.filter_map(text => text.strip_prefix("×")?.to_int()).sum()
  has_counts = @status != :predicting and not tab.is_visible(css(".legend"))
  expect counted == if has_counts { @puzzle.snip.layers } else { 0 }
}

fn Model.heading(self) -> Text? {
  match @status {
    :predicting => none
    :working(hand) => hand.heading()
    :unfolding => "Unfolding…"
    :stopped => "Stopped as fold {@puzzle.level.folds + 1 - try @stop} opened"
    :solved => if @was_scored { "You saw it coming" } else { "That's the one" }
    :revealed => "It opens to shape {["A", "B", "C", "D"][@puzzle.answer()]}"
  }
}

// Moves that are wholly random would seldom finish a prediction, so most of them carry a game on.
fn Model.likely_moves(self) -> List<Move> {
  match @status {
    :predicting if @offer is not none => [:go_back, :go_back, :new_strip, :choose_any, :mark_any]
    :predicting if @choice is none => [:choose_any, :choose_any, :choose_right]
    :predicting if not @is_ready() => [:mark_right, :mark_right, :mark_until_full, :new_strip]
    :predicting if @tries == 0 => [:unfold]
    :predicting => [:unfold, :choose_right, :choose_right, :mark_right, :mark_right, :new_strip]
    :unfolding => [:wait]
    :stopped => [:retry, :retry, :show_answer, :seek, :work_it_out]
    :working(hand) => match hand.status {
      :asking if hand.turn is none => [:answer_any, :answer_right]
      :asking => [:open_fold]
      :opening => [:wait]
      :checked => if hand.is_finished() { [:new_strip, :reload] } else { [:go_on] }
    }
    :solved | :revealed => [:new_strip, :new_strip, :reopen_earlier, :seek]
  }
}

test "whatever is played, the page agrees with a plain model" {
  set_time_limit(5m)
  level = each(Level.all)
  var rng = random.new(Int(level))
  var model = Model { puzzle: deal(level, 1) }, headings = Set<Text>()
  var had_marks_back = false
  tab = open_game("/?strip={model.puzzle.code()}")
  endings = ["You saw it coming", "That's the one", "Stopped", "It opens to", "Right", "Not quite"]
  for played in 0..600 {
    has_seen_all = had_marks_back and endings.all(it => headings.any(seen => seen.starts_with(it)))
    if played >= 250 and has_seen_all { break }
    moves: List<Move> = if rng.chance(0.3) { Move.all } else { model.likely_moves() }
    move = moves[rng.below(moves.size)]
    if move == :go_back and model.offer is some(left) and not left.marks.is_empty() {
      had_marks_back = true
    }

    model.play(tab, move, edit rng)
    model.expect_on(tab)
    headings.add(model.heading() else "")
  }

  // The play went back to a half-made prediction, and came to every kind of ending.
  expect had_marks_back
  for ending in endings { expect headings.any(heading => heading.starts_with(ending)) }
}
