// The offer to go back to a strip that was left while it was waiting for a prediction, or was being
// worked out.
import ./round { Round }

pub type WayBack { left: Round? = none }
  // A strip that's being judged, or whose answer was shown, never comes back.
  claim if @left is some(round) { is_unfinished(round) }

fn is_unfinished(round: Round) -> Bool {
  claim result == match round.phase {
    :predicting => true
    :working(working) => working.fold() > 0 or working.status != :checked
    :unfolding | :judged | :revealed => false
  }

  round.phase == :predicting or (round.phase is :working(working) and not working.is_finished())
}

// What a player has put into a strip, from least to most. A shape alone counts for less than a
// mark, since B is next to N, and may be part of the same slip.
type Effort = nothing | shape | marks_or_working

fn effort(round: Round) -> Effort {
  if not round.marks.is_empty() or round.phase is :working(_) { return :marks_or_working }
  if round.choice is none { :nothing } else { :shape }
}

// The claims have their own wording of that ranking, so that they check it. Marks or a working
// outrank a strip with neither, and a shape outranks nothing at all.
spec fn outranks(one: Round, other: Round) -> Bool {
  other.phase == :predicting
    and other.marks.is_empty()
    and (one.marks.size > 0
      or one.phase != :predicting
      or (one.choice is not none and other.choice is none))
}

pub fn WayBack.new() -> WayBack {
  claim not result.is_offered()

  WayBack {}
}

pub fn WayBack.is_offered(self) -> Bool { @left is not none }

// Call this when a new deal is about to replace `round`.
pub fn WayBack.leave(edit self, round: Round) {
  // The offer is for the unfinished strip that was left last, unless the one on offer outranks it.
  spec is_outranked = old @left is some(held) and outranks(held, round)
  claim if is_unfinished(round) and not is_outranked {
    identical(@left, some(round))
  } else {
    identical(self, old self)
  }

  if not is_unfinished(round) { return }
  if @left is some(held) and Int(effort(held)) > Int(effort(round)) { return }
  @left = round
}

// Once the newer strip has a mark or a working, going back would throw that away.
pub fn WayBack.end_if_begun(edit self, newer: Round) {
  claim if newer.marks.is_empty() and newer.phase == :predicting {
    identical(self, old self)
  } else {
    not @is_offered()
  }

  if effort(newer) == :marks_or_working { @left = none }
}

// The round just as it was left, so a second try is still a second try.
pub fn WayBack.go_back(edit self) -> Round? {
  claim identical(result, old @left) and not @is_offered()

  @left.take()
}

// However many lesser strips are dealt and passed over, as by N, B and N, a half-made prediction or
// a working can be had back, unless what was on offer already outranks it.
pub proof fn slips_lose_nothing(before: WayBack, work: Round, passed_over: [Round]) {
  require is_unfinished(work)
  require if before.left is some(held) { not outranks(held, work) }
  require every round in passed_over { outranks(work, round) }
  claim identical(after_leaving(before, work, passed_over).left, some(work))

  if passed_over.size > 0 {
    slips_lose_nothing(before, work, passed_over[..passed_over.size - 1])
  }
}

spec fn after_leaving(before: WayBack, first: Round, later: [Round]) -> WayBack {
  var way_back = if later.is_empty() {
    before
  } else {
    after_leaving(before, first, later[..later.size - 1])
  }

  way_back.leave(later.last() else first)
  way_back
}
