// Rebuilds where one animal was from its moves.
import ./minutes { Minute, Span }
import ./moves { AnimalId, Move, PremisesId }

pub data Stay { animal: AnimalId, premises: PremisesId, span: Span }

// The time between two moves that don't join up, or before a first move that isn't a birth.
pub data Gap { animal: AnimalId, earlier: Move?, later: Move }

pub fn Gap.span(self) -> Span {
  Span { first: @earlier?.time else Int.min_value(), last: @later.time - 1 }
}

pub data History { stays: List<Stay> = [], gaps: List<Gap> = [] }

// Whether `later` leaves the premises where `earlier` arrived.
fn joins(earlier: Move, later: Move) -> Bool { earlier.to is not none and earlier.to == later.from }

// Whether an animal could make both moves, in this order, without being in two places at once.
pub fn can_follow(earlier: Move, later: Move) -> Bool {
  earlier.time < later.time and (joins(earlier, later) or earlier.time + 1 < later.time)
}

// On each side of a gap, the animal is only placed for the one minute that its move vouches for.
// `end` is when the records end.
pub fn rebuild(animal: AnimalId, moves: [Move], end: Minute) -> History {
  require every i in 1..moves.size { can_follow(moves[i - 1], moves[i]) }
  require every move in moves { move.time <= end }

  var history = History {}
  for i, move in moves {
    earlier = moves.get(i - 1)
    is_explained = if earlier is some(before) { joins(before, move) } else { move.from is none }
    if not is_explained {
      history.gaps.push(Gap { animal, earlier, later: move })
      if move.from is some(premises) {
        span = Span { first: move.time - 1, last: move.time - 1 }
        history.stays.push(Stay { animal, premises, span })
      }
    }

    if move.to is some(premises) {
      span = Span { first: move.time, last: known_until(move, moves.get(i + 1), end) }
      history.stays.push(Stay { animal, premises, span })
    }
  }

  history
}

// The last minute in which the animal is known to be where `arrival` took it.
fn known_until(arrival: Move, next: Move?, end: Minute) -> Minute {
  departure = next else return end
  if joins(arrival, departure) { departure.time - 1 } else { arrival.time }
}
