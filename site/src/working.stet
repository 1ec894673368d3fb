// A strip that's being worked out, a fold at a time.
import ./folding { FoldCount, Turn, segment_count }
import ./layers { partner }
import ./stages { Contradiction, Strip, arm_of, fault_between }

// A fold is asked about, then opens on the mat, and only then has its answer checked.
pub type Status = asking | opening | checked

pub type Working {
  pub readonly real: Strip,
  pub readonly status: Status = :asking,

  // How many folds were open before this one, and how many of those were answered rightly.
  pub readonly opened: FoldCount = 0,
  right_before: Size = 0,

  // The answer: the new corner's turn, and the arm that each clipped layer's notch is put in.
  pub readonly turn: Turn? = none,
  pub readonly notches: List<Size>,
}
  claim @right_before <= @opened < @real.folds.size
  // There's one notch for each clipped layer, in the arm that really has it or that arm's partner.
  claim @notches.size == @real.notches.size
  claim every i, arm in @notches {
    home = arm_of(@real.notches[i], @opened)
    arm == home or arm == 2 * segment_count(@opened) - 1 - home
  }
  // No fold opens without a whole answer, and the answer can't be changed after that.
  claim if @status != :asking { @turn is not none }
  claim every method except [go_on] {
    @opened == old @opened
      and @right_before == old @right_before
      and if old @status != :asking {
        @status != :asking and @turn == old @turn and @notches == old @notches
      }
  }
  claim every method except [open] { @answered() == old @answered() }
  claim every method { identical(@real, old @real) }

pub fn Working.new(take real: Strip) -> Working {
  require real.folds.size >= 1
  claim result.opened == 0 and result.right_count() == 0 and result.is_fresh()

  Working { notches: List.filled(real.notches.size, 0), real }
}

// A question begins with no turn, and with every notch where the real strip has it.
pub spec fn Working.is_fresh(self) -> Bool {
  @status == :asking
    and @turn is none
    and every i, arm in @notches { arm == arm_of(@real.notches[i], @opened) }
}

// The fold in question, counted from 0 in the order that they were made.
pub fn Working.fold(self) -> FoldCount { @real.folds.size - 1 - @opened }

pub fn Working.open_folds(self) -> [Turn] { @real.folds[@fold() + 1..] }
pub fn Working.is_finished(self) -> Bool { @status == :checked and @fold() == 0 }

// How many folds have been answered for, and so may be seen to open.
pub fn Working.answered(self) -> FoldCount {
  if @status == :asking { @opened } else { @opened + 1 }
}

// The answer, as a shorter strip whose segments are the arms that it would make.
pub fn Working.answer(self) -> Strip? {
  Strip { folds: [try @turn] + @open_folds(), notches: @notches }
}

// What was wrong with the answer, once it has been checked.
pub fn Working.miss(self) -> Contradiction? {
  claim if @status != :checked { result is none }
  claim if result is some(found) { found.opened == @answered() }

  // It's right just when the corner turns as the fold went, and every arm has its true count.
  claim if @status == :checked {
    (result is none)
      == (@turn == @real.folds[@fold()]
        and every arm in 0..segment_count(@opened + 1) { @has_true_count(arm) })
  }

  // The new corner is blamed if it's wrong, or else the first arm whose count differs.
  claim if result is some(found) {
    match found.fault {
      :turn(crease) => @turn != @real.folds[@fold()] and crease == segment_count(@opened) - 1
      :notches(blamed) => {
        @turn == @real.folds[@fold()]
          and not @has_true_count(blamed)
          and every arm in 0..blamed { @has_true_count(arm) }
      }
    }
  }

  if @status != :checked { return none }
  answer = @answer() else panic("it was opened with a turn")
  opened = @answered()
  Contradiction { opened, fault: try fault_between(@real.stage(opened), answer.stage(opened)) }
}

spec fn Working.has_true_count(self, arm: Int) -> Bool {
  @notches.count(it => it == arm) == @real.notches_folded_into(arm, @opened + 1)
}

pub fn Working.right_count(self) -> Size {
  claim result <= @answered()

  if @status == :checked and @miss() is none { @right_before + 1 } else { @right_before }
}

pub fn Working.choose_turn(edit self, turn: Turn) {
  claim if @status == :asking { @turn == turn }
  claim @notches == old @notches and @status == old @status

  if @status == :asking { @turn = turn }
}

// Moves one of an arm's notches to its partner, if it has any.
pub fn Working.move_notch(edit self, from: Size) {
  claim @turn == old @turn and @status == old @status
  claim if @status == :asking and (old @notches).has(from) {
    @notches.count(it => it == from) == (old @notches).count(it => it == from) - 1
  }

  if @status != :asking { return }
  at = @notches.find(from) else return
  @notches[at] = partner(from, @opened)
}

pub fn Working.open(edit self) {
  claim @status == if old @status == :asking and @turn is not none { :opening } else { old @status }
  claim @turn == old @turn and @notches == old @notches

  if @status == :asking and @turn is not none { @status = :opening }
}

pub fn Working.check(edit self) {
  claim if old @status == :opening {
    @status == :checked
      and @right_count() == old @right_count() + (if @miss() is none { 1 } else { 0 })
  } else {
    identical(self, old self)
  }

  if @status == :opening { @status = :checked }
}

// The next question starts from the real strip, whatever the last answer was.
pub fn Working.go_on(edit self) {
  claim if old @status == :checked and not old @is_finished() {
    @opened == old @opened + 1 and @is_fresh() and @right_count() == old @right_count()
  } else {
    identical(self, old self)
  }

  if @status != :checked or @is_finished() { return }
  opened = @opened + 1
  notches = @real.notches.map(segment => arm_of(segment, opened))
  self = Working { real: @real, opened, right_before: @right_count(), notches }
}
