// What an animal's moves say about where it was. They're taken as the file lists them, in any
// order and with repeats. Only claims use these terms, and they call none of the server's code.
import ./minutes { Minute }
import ./moves { AnimalId, Move, MoveFile, PremisesId }

pub const seven_days = 10_080  // in minutes

// Whether `earlier` is the latest move before `later`, or is none and there's no such move.
pub spec fn is_previous(moves: [Move], earlier: Move?, later: Move) -> Bool {
  move = earlier else return every other in moves { other.time >= later.time }
  moves.has(move)
    and move.time < later.time
    and every other in moves { other.time <= move.time or other.time >= later.time }
}

// Whether it's the latest move up to and including that minute.
pub spec fn is_last_by(moves: [Move], minute: Minute, move: Move) -> Bool {
  moves.has(move) and move.time <= minute and every other in moves {
    other == move or other.time < move.time or other.time > minute
  }
}

// Whether it's the first of the moves after that minute.
pub spec fn is_next(moves: [Move], minute: Minute, move: Move) -> Bool {
  minute < move.time and every other in moves { other.time <= minute or other.time >= move.time }
}

// The first of the moves after that minute, if there are any.
pub spec fn next_move(moves: [Move], minute: Minute) -> Move? {
  claim if result is some(next) {
    moves.has(next) and is_next(moves, minute, next)
  } else {
    every move in moves { move.time <= minute }
  }

  last = moves.last() else return none
  other = next_move(moves[..moves.size - 1], minute)
  if last.time <= minute or (other is some(move) and move.time <= last.time) { other } else { last }
}

// Whether the first move is a birth, and comes after that minute.
pub spec fn is_born_after(moves: [Move], minute: Minute) -> Bool {
  any birth in moves {
    birth.from is none and birth.time > minute and is_previous(moves, none, birth)
  }
}

// Whether it's the animal's last move, and took it to a premises where cattle aren't kept.
pub spec fn ends_in_transit(moves: [Move], transit: Set<PremisesId>, move: Move) -> Bool {
  move.to is some(premises)
    and transit.has(premises)
    and every other in moves { other.time <= move.time }
}

// Whether `next` leaves from where `arrival` took the animal, and at a transit premises, does so
// within seven days.
pub spec fn make_one_stay(transit: Set<PremisesId>, arrival: Move, next: Move) -> Bool {
  arrival.to is some(premises)
    and next.from == premises
    and if transit.has(premises) { next.time <= arrival.time + seven_days }
}

// Whether the move shows that the animal was on the premises in that minute: it was just leaving or
// arriving, or it had arrived and has either stayed until its next move or not moved since. At
// a transit premises, not having moved since shows nothing.
pub spec fn vouches(
  moves: [Move],
  move: Move,
  end: Minute,
  transit: Set<PremisesId>,
  premises: PremisesId,
  minute: Minute,
) -> Bool {
  if minute < move.time { return move.from == premises and minute == move.time - 1 }
  move.to == premises
    and minute <= end
    and (minute == move.time
      or (not ends_in_transit(moves, transit, move) and every next in moves {
        if is_previous(moves, move, next) {
          make_one_stay(transit, move, next) and minute < next.time
        }
      }))
}

// `end` is when the records end.
pub spec fn is_placed(
  moves: [Move],
  end: Minute,
  transit: Set<PremisesId>,
  premises: PremisesId,
  minute: Minute,
) -> Bool {
  any move in moves { vouches(moves, move, end, transit, premises, minute) }
}

pub spec fn was_at(
  file: MoveFile,
  transit: Set<PremisesId>,
  animal: AnimalId,
  premises: PremisesId,
  minute: Minute,
) -> Bool {
  file.moves.get(animal) is some(moves)
    and file.end is some(end)
    and is_placed(moves, end, transit, premises, minute)
}

// Whether the moves don't say how the animal came to be where `next` starts, or with no such
// move, where it went from a transit premises.
pub spec fn is_break(moves: [Move], transit: Set<PremisesId>, earlier: Move?, next: Move?) -> Bool {
  later = next
    else return earlier is some(move) and moves.has(move) and ends_in_transit(moves, transit, move)

  moves.has(later)
    and is_previous(moves, earlier, later)
    and if earlier is some(move) {
      not make_one_stay(transit, move, later)
    } else {
      later.from is not none
    }
}

// Whether two different moves are in one minute, or are a minute apart and don't join up.
pub spec fn contradict(moves: [Move]) -> Bool {
  any a in moves {
    any b in moves {
      (a.time == b.time and a != b) or (a.time + 1 == b.time and (a.to is none or a.to != b.from))
    }
  }
}
