// The offer to go back to a strip that was left while it was waiting for a prediction, or was being
// worked out.
import ./round { Round }

pub type WayBack { left: Round? = none }
  // A strip that's being judged, or whose answer was shown, never comes back.
  claim if @left is some(round) { is_unfinished(round) }

fn is_unfinished(round: Round) -> Bool {
  claim result == match round.phase {
    :predicting => true
    :working(working) => working.fold() > 0 or working.status != :checked
    :unfolding | :judged | :revealed => false
  }

  round.phase == :predicting or (round.phase is :working(working) and not working.is_finished())
}

fn has_work(round: Round) -> Bool { round.choice is not none or round.phase is :working(_) }

// A shape isn't enough, since B is next to N, and may be part of the same slip.
fn is_begun(round: Round) -> Bool { not round.marks.is_empty() or round.phase is :working(_) }

pub fn WayBack.new() -> WayBack {
  claim not result.is_offered()

  WayBack {}
}

pub fn WayBack.is_offered(self) -> Bool { @left is not none }

// Call this when a new deal is about to replace `round`.
pub fn WayBack.leave(edit self, round: Round) {
  // The offer is for the unfinished strip that was left last, unless that would give up a chosen
  // shape or a working for neither, or a mark or a working for no more than a shape.
  spec would_lose_shape = round.phase == :predicting
    and round.choice is none
    and old @left is some(held)
    and (held.choice is not none or held.phase != :predicting)
  spec would_lose_marks = round.phase == :predicting
    and round.marks.is_empty()
    and old @left is some(held)
    and (held.marks.size > 0 or held.phase != :predicting)
  claim if is_unfinished(round) and not would_lose_shape and not would_lose_marks {
    identical(@left, some(round))
  } else {
    identical(self, old self)
  }

  if not is_unfinished(round) { return }
  if @left is some(held) {
    if has_work(held) and not has_work(round) { return }
    if is_begun(held) and not is_begun(round) { return }
  }

  @left = round
}

// Once the newer strip has a mark or a working, going back would throw that away.
pub fn WayBack.end_if_begun(edit self, newer: Round) {
  claim if newer.marks.is_empty() and newer.phase == :predicting {
    identical(self, old self)
  } else {
    not @is_offered()
  }

  if is_begun(newer) { @left = none }
}

// The round just as it was left, so a second try is still a second try.
pub fn WayBack.go_back(edit self) -> Round? {
  claim identical(result, old @left) and not @is_offered()

  @left.take()
}

// However many strips are dealt and passed over, a half-made prediction or working can be had back,
// unless it's only a shape, and marks or a working were on offer already.
pub proof fn slips_lose_nothing(before: WayBack, work: Round, passed_over: [Round]) {
  require is_unfinished(work) and (work.choice is not none or work.phase is :working(_))
  require if before.left is some(held) and is_begun(held) { is_begun(work) }
  require every round in passed_over { round.choice is none and round.phase is not :working(_) }
  claim identical(after_leaving(before, work, passed_over).left, some(work))

  if passed_over.size > 0 {
    slips_lose_nothing(before, work, passed_over[..passed_over.size - 1])
  }
}

// Marks and a working can be had back even if shapes were chosen on the way, as by N, B and N.
pub proof fn shapes_displace_no_marks(before: WayBack, work: Round, passed_over: [Round]) {
  require is_unfinished(work)
  require (work.choice is not none and work.marks.size > 0) or work.phase is :working(_)
  require every round in passed_over { round.marks.is_empty() and round.phase is not :working(_) }
  claim identical(after_leaving(before, work, passed_over).left, some(work))

  if passed_over.size > 0 {
    shapes_displace_no_marks(before, work, passed_over[..passed_over.size - 1])
  }
}

spec fn after_leaving(before: WayBack, first: Round, later: [Round]) -> WayBack {
  var way_back = if later.is_empty() {
    before
  } else {
    after_leaving(before, first, later[..later.size - 1])
  }

  way_back.leave(later.last() else first)
  way_back
}
