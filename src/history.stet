// Rebuilds where one animal was from its moves.
part proofs/history

import ./minutes { Minute, Span }
import ./moves { AnimalId, Move, PremisesId }
import ./whereabouts { contradict, is_break, is_placed, make_one_stay, seven_days, vouches }

const max_transit_stay = 7 * 24 * 60  // in minutes

pub data Stay { animal: AnimalId, premises: PremisesId, span: Span }

// The time between two moves that don't make a stay, before a first move that isn't a birth, or
// after a last move to a transit premises.
pub data Gap { animal: AnimalId, earlier: Move?, later: Move? }

// Enough to tell a gap from all the others, in less memory. `ends_at` is the time of the move that
// ends it, and is none only for the gap after an animal's last move.
pub data GapId { animal: AnimalId, ends_at: Minute? }

pub fn Gap.id(self) -> GapId { GapId { animal: @animal, ends_at: @later?.time } }

pub spec fn Gap.has(self, minute: Minute) -> Bool {
  (if @earlier is some(move) { move.time <= minute } else { true })
    and if @later is some(move) { minute < move.time } else { true }
}

pub fn Gap.span(self) -> Span {
  last = if @later is some(move) { move.time - 1 } else { Int.max_value() }
  Span { first: @earlier?.time else Int.min_value(), last }
}

// Whether the gap began or ended there, so that the animal may have been there for some of the
// time.
pub spec fn Gap.touches(self, premises: PremisesId) -> Bool {
  @earlier?.to == premises or @later?.from == premises
}

// Whether a trace takes it that the gap's animal may have been there in that minute. A transit
// premises counts only for the seven days beside its move, unless the animal may never have left.
pub spec fn Gap.may_be_at(
  self,
  transit: Set<PremisesId>,
  premises: PremisesId,
  minute: Minute,
) -> Bool {
  is_unlimited = not transit.has(premises) or @earlier?.to == @later?.from
  has_just_come = @earlier is some(move) and move.to == premises and minute < move.time + seven_days
  is_about_to_leave =
    @later is some(move) and move.from == premises and minute >= move.time - seven_days
  @has(minute) and @touches(premises) and (is_unlimited or has_just_come or is_about_to_leave)
}

// The part of the gap for which one of the premises beside it counts.
pub fn Gap.span_at(self, premises: PremisesId, is_transit: Bool) -> Span {
  proved require @touches(premises)
  claim every transit: Set<PremisesId>, minute: Minute {
    if transit.has(premises) == is_transit {
      result.has(minute) == @may_be_at(transit, premises, minute)
    }
  }

  whole = @span()
  if not is_transit or @earlier?.to == @later?.from {
    whole
  } else if @earlier?.to == premises {
    Span { ..whole, last: min(whole.last, whole.first + max_transit_stay - 1) }
  } else {
    Span { ..whole, first: max(whole.first, whole.last - max_transit_stay + 1) }
  }
}

// Each list is in order of time.
pub data History { stays: List<Stay> = [], gaps: List<Gap> = [], moves: List<Move> }

pub spec fn has_stay_at(stays: [Stay], premises: PremisesId, minute: Minute) -> Bool {
  any stay in stays { stay.premises == premises and stay.span.has(minute) }
}

// Whether the stays cover just the minutes that the moves show, the gaps are just their breaks, and
// the moves are just those that were recorded.
pub spec fn History.is_true_to(
  self,
  animal: AnimalId,
  recorded: [Move],
  end: Minute,
  transit: Set<PremisesId>,
) -> Bool {
  (every premises: PremisesId, minute: Minute {
    has_stay_at(@stays, premises, minute) == is_placed(recorded, end, transit, premises, minute)
  })
    and every gap: Gap {
      @gaps.has(gap)
        == (gap.animal == animal and is_break(recorded, transit, gap.earlier, gap.later))
    }
    and have_same_moves(recorded, @moves)
    and every move in recorded { move.time <= end }
}

pub spec fn History.has_stays_beside_moves(self) -> Bool {
  every move in @moves { has_stays_at_both_ends(@stays, move) }
}

// Whether there's a stay where the move starts, and one where it ends.
spec fn has_stays_at_both_ends(stays: [Stay], move: Move) -> Bool {
  (if move.from is some(premises) { has_stay_at(stays, premises, move.time - 1) })
    and if move.to is some(premises) { has_stay_at(stays, premises, move.time) }
}

pub spec fn never_overlap(stays: [Stay]) -> Bool {
  every j in 0..stays.size {
    every i in 0..j { stays[i].span.last < stays[j].span.first }
  }
}

pub spec fn are_short_in_transit(stays: [Stay], transit: Set<PremisesId>) -> Bool {
  every stay in stays {
    if transit.has(stay.premises) { stay.span.last < stay.span.first + seven_days }
  }
}

// Whether each gap is the animal's, and has an id of its own.
pub spec fn are_gaps_of(gaps: [Gap], animal: AnimalId) -> Bool {
  every a in gaps {
    a.animal == animal and every b in gaps { a == b or a.id() != b.id() }
  }
}

pub data Contradiction { time: Minute }

// The moves may be in any order. `end` is when the records end.
pub fn History.of(
  animal: AnimalId,
  recorded: [Move],
  end: Minute,
  transit: Set<PremisesId>,
) -> History fails Contradiction {
  require every move in recorded { move.time <= end }
  claim fails == contradict(recorded)
  claim if succeeds { result.is_true_to(animal, recorded, end, transit) }
  claim if succeeds {
    every stay in result.stays { stay.animal == animal }
  }

  claim if succeeds {
    never_overlap(result.stays)
      and are_short_in_transit(result.stays, transit)
      and are_gaps_of(result.gaps, animal)
      and are_in_order(result.moves)
      and result.has_stays_beside_moves()
  }

  moves = put_in_order(recorded)
  history = rebuild(animal, moves, end, transit)
  prove every premises: PremisesId, minute: Minute {
    has_stay_at(history.stays, premises, minute)
      == is_placed(recorded, end, transit, premises, minute)
  } by {
    stays_are_true(history.stays, recorded, moves, end, transit, premises, minute)
  }

  prove every gap: Gap {
    history.gaps.has(gap)
      == (gap.animal == animal and is_break(recorded, transit, gap.earlier, gap.later))
  } by {
    breaks_are_unexplained(recorded, moves, transit, gap.earlier, gap.later)
  }

  history
}

fn put_in_order(recorded: [Move]) -> List<Move> fails Contradiction {
  claim fails == contradict(recorded)
  claim if succeeds { are_in_order(result) and have_same_moves(recorded, result) }
  claim if succeeds {
    every i in 1..result.size { can_follow(result[i - 1], result[i]) }
  }

  var moves = recorded.sorted_by(move => move.time)
  moves.dedup()  // The keepers at both ends may each report a move.
  prove have_same_moves(recorded, moves)
  for i in 1..moves.size {
    if not can_follow(moves[i - 1], moves[i]) { fail Contradiction { time: moves[i].time } }
  }

  prove every j in 0..moves.size {
    every i in 0..j { can_follow(moves[i], moves[j]) }
  }

  moves
}

// Whether `later` leaves the premises where `earlier` arrived.
fn joins(earlier: Move, later: Move) -> Bool { earlier.to is not none and earlier.to == later.from }

// Whether the animal is taken to have stayed where `arrival` took it until its next move.
pub fn stays_until(arrival: Move, next: Move, transit: Set<PremisesId>) -> Bool {
  // No two Minutes can overflow this, so the lists' claims needn't assume that it returns.
  length = i128(next.time) - arrival.time
  joins(arrival, next) and (length <= max_transit_stay or not is_to_transit(arrival, transit))
}

// Whether an animal could make both moves, in this order, without being in two places at once.
fn can_follow(earlier: Move, later: Move) -> Bool {
  earlier.time < later.time and (joins(earlier, later) or earlier.time + 1 < later.time)
}

// Whether the move at `i` shows that the animal was on the premises in that minute: it was just
// leaving or arriving, or it had arrived and has either stayed until its next move or not moved
// since. At a transit premises, not having moved since shows nothing.
spec fn shows(
  moves: [Move],
  i: Int,
  end: Minute,
  transit: Set<PremisesId>,
  premises: PremisesId,
  minute: Minute,
) -> Bool {
  move = moves.get(i) else return false
  if minute < move.time { return move.from == premises and minute == move.time - 1 }
  if move.to != premises { return false }
  next = moves.get(i + 1) else return minute <= if transit.has(premises) { move.time } else { end }
  minute == move.time or (make_one_stay(transit, move, next) and minute < next.time)
}

spec fn are_shown(stays: [Stay], moves: [Move], end: Minute, transit: Set<PremisesId>) -> Bool {
  every stay in stays {
    any i in 0..moves.size {
      every minute in stay.span.first..=stay.span.last {
        shows(moves, i, end, transit, stay.premises, minute)
      }
    }
  }
}

// Whether every minute that the first `count` moves show is in a stay.
spec fn has_every_shown_minute(
  stays: [Stay],
  moves: [Move],
  count: Int,
  end: Minute,
  transit: Set<PremisesId>,
) -> Bool {
  every i: Int, premises: PremisesId, minute: Minute {
    if i < count and shows(moves, i, end, transit, premises, minute) {
      any stay in stays { stay.premises == premises and stay.span.has(minute) }
    }
  }
}

// Whether the records don't say how the animal came to be where the move at `i` starts, or just
// past the last move, where it went from a transit premises.
spec fn is_unexplained(moves: [Move], transit: Set<PremisesId>, i: Int) -> Bool {
  move = moves.get(i) else return moves.get(i - 1)?.to is some(premises) and transit.has(premises)
  earlier = moves.get(i - 1) else return move.from is not none
  not make_one_stay(transit, earlier, move)
}

spec fn are_breaks(gaps: [Gap], animal: AnimalId, moves: [Move], transit: Set<PremisesId>) -> Bool {
  every gap in gaps {
    any i in 0..=moves.size {
      is_unexplained(moves, transit, i)
        and gap == Gap { animal, earlier: moves.get(i - 1), later: moves.get(i) }
    }
  }
}

// On each side of a gap, the animal is only placed for the one minute that its move vouches for.
// `end` is when the records end.
fn rebuild(animal: AnimalId, moves: [Move], end: Minute, transit: Set<PremisesId>) -> History {
  require every i in 1..moves.size { can_follow(moves[i - 1], moves[i]) }
  require every move in moves { move.time <= end }

  // **No guessing.** The stays cover exactly the minutes that the moves show.
  claim are_shown(result.stays, moves, end, transit)
  claim has_every_shown_minute(result.stays, moves, moves.size, end, transit)
  claim are_short_in_transit(result.stays, transit)

  // The animal is never in two places at once.
  claim every stay in result.stays { stay.animal == animal }
  claim never_overlap(result.stays)

  // Every break in the moves is a gap, and nothing else is.
  claim are_breaks(result.gaps, animal, moves, transit)
  claim every i in 0..=moves.size {
    if is_unexplained(moves, transit, i) {
      result.gaps.has(Gap { animal, earlier: moves.get(i - 1), later: moves.get(i) })
    }
  }

  claim result.moves == moves and result.has_stays_beside_moves()

  var history = History { moves }
  for i, move in moves {
    invariant if 0 < i < moves.size {
      every stay in history.stays {
        stay.span.last
          < moves[i].time - if make_one_stay(transit, moves[i - 1], moves[i]) { 0 } else { 1 }
      }
    }

    invariant every j in 0..i { has_stays_at_both_ends(history.stays, moves[j]) }
    invariant if 0 < i < moves.size and make_one_stay(transit, moves[i - 1], moves[i]) {
      moves[i].from is some(premises) and has_stay_at(history.stays, premises, moves[i].time - 1)
    }

    earlier = moves.get(i - 1)
    is_explained = if earlier is some(before) {
      stays_until(before, move, transit)
    } else {
      move.from is none
    }

    if not is_explained {
      history.gaps.push(Gap { animal, earlier, later: move })
      if move.from is some(premises) {
        span = Span { first: move.time - 1, last: move.time - 1 }
        history.stays.push(Stay { animal, premises, span })
      }
    }

    if move.to is some(premises) {
      span = Span { first: move.time, last: known_until(move, moves.get(i + 1), end, transit) }
      history.stays.push(Stay { animal, premises, span })
    }
  }

  if moves.last() is some(last) and is_to_transit(last, transit) {
    history.gaps.push(Gap { animal, earlier: last, later: none })
  }

  history
}

fn is_to_transit(move: Move, transit: Set<PremisesId>) -> Bool {
  move.to is some(premises) and transit.has(premises)
}

// The last minute in which the animal is known to be where `arrival` took it.
fn known_until(arrival: Move, next: Move?, end: Minute, transit: Set<PremisesId>) -> Minute {
  departure = next else return if is_to_transit(arrival, transit) { arrival.time } else { end }
  if stays_until(arrival, departure, transit) { departure.time - 1 } else { arrival.time }
}
