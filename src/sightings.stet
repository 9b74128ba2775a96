// Where a list counts one animal, and whether as present, dead or unknown. src/census.stet makes
// the lists from that.
import ./history { Stay, has_stay_at, stays_until }
import ./minutes { Minute }
import ./moves { AnimalId, Move, MoveFile, PremisesId }
import ./records { Records }
import ./whereabouts { is_born_after, is_last_by, is_next, next_move, seven_days, vouches, was_at }

pub type Status = present | dead | unknown

// Where an animal's moves leave it in some minute.
pub data LastSeen {
  premises: PremisesId,
  status: Status,
  since: Minute?,   // the time of its latest move by then, if it had made one
  seen_at: Minute,  // a minute in which it was on the premises, which picks out one of its stays
}

// Returns none if the animal was born after that minute.
pub fn last_seen(records: Records, animal: AnimalId, minute: Minute) -> LastSeen? {
  // The claims about lists call this, and would say nothing of a call that panicked.
  claim never panics

  rebuilt = try records.histories.get(animal)
  made = rebuilt.moves.partition_point(move => move.time <= minute)
  next = rebuilt.moves.get(made)
  latest = rebuilt.moves.get(made - 1) else return seen_before(try next, minute)
  since = latest.time
  premises = latest.to
    else return LastSeen { premises: try latest.from, status: :dead, since, seen_at: since - 1 }

  // Unless it stayed until its next move, it's in a gap once the minute of its arrival is over.
  has_stayed = next is some(departure) and stays_until(latest, departure, records.transit)
  is_present =
    has_stayed or (not records.transit.has(premises) and (next is none or minute == since))
  LastSeen { premises, status: if is_present { :present } else { :unknown }, since, seen_at: since }
}

// Until its first move, an animal with no recorded birth is counted where that move starts.
fn seen_before(first: Move, minute: Minute) -> LastSeen? {
  seen_at = first.time - 1
  status: Status = if minute == seen_at { :present } else { :unknown }
  LastSeen { premises: try first.from, status, since: none, seen_at }
}

pub proof fn an_animal_is_last_seen_in_a_stay(records: Records, animal: AnimalId, minute: Minute) {
  claim if last_seen(records, animal, minute) is some(seen) {
    any stay: Stay {
      records.has(stay)
        and stay.animal == animal
        and stay.premises == seen.premises
        and stay.span.has(seen.seen_at)
    }
  }

  rebuilt = records.histories.get(animal) else return
  found = last_seen(records, animal, minute) else return
  prove has_stay_at(rebuilt.stays, found.premises, found.seen_at)
}

// An animal's latest move by that minute decides where it's counted, and whether it's dead. With no
// such move, it's counted where its first move starts.
pub proof fn an_animal_is_last_seen_by_its_last_move(
  records: Records,
  file: MoveFile,
  animal: AnimalId,
  minute: Minute,
) {
  require records.are_true_to(file)

  spec recorded = file.moves.get(animal) else []
  claim if last_seen(records, animal, minute) is some(seen) and seen.since is some(since) {
    any move in recorded {
      is_last_by(recorded, minute, move) and move.time == since and match seen.status {
        :dead => move.to is none and move.from == seen.premises
        :unknown => move.to == seen.premises
          and not is_still_there(recorded, records.transit, move, seen.premises, minute)
        :present => move.to == seen.premises
          and is_still_there(recorded, records.transit, move, seen.premises, minute)
      }
    }
  }

  claim if last_seen(records, animal, minute) is some(seen) and seen.since is none {
    (every move in recorded { minute < move.time }) and any first in recorded {
      is_next(recorded, minute, first)
        and first.from == seen.premises
        and seen.status == if minute == first.time - 1 { :present } else { :unknown }
    }
  }
}

// Whether an animal that came by `arrival` counts as still there. At a transit premises it has to
// have passed through within seven days, and elsewhere it mustn't have gone into a gap.
spec fn is_still_there(
  recorded: [Move],
  transit: Set<PremisesId>,
  arrival: Move,
  premises: PremisesId,
  minute: Minute,
) -> Bool {
  if transit.has(premises) {
    any next in recorded {
      is_next(recorded, minute, next)
        and next.from == premises
        and next.time <= arrival.time + seven_days
    }
  } else {
    minute == arrival.time or every next in recorded {
      if is_next(recorded, minute, next) { next.from == premises }
    }
  }
}

// **Nobody is left off a list,** unless it was born later.
pub proof fn only_the_unborn_are_not_seen(
  records: Records,
  file: MoveFile,
  animal: AnimalId,
  minute: Minute,
) {
  require records.are_true_to(file) and file.moves_every_animal()
  claim if file.moves.get(animal) is some(recorded) {
    (last_seen(records, animal, minute) is none) == is_born_after(recorded, minute)
  }
}

// **Nobody is sent to the wrong farm.** An animal is `present` only where its moves show it to be.
pub proof fn no_animal_is_present_by_guessing(
  records: Records,
  file: MoveFile,
  animal: AnimalId,
  minute: Minute,
) {
  require records.are_true_to(file) and minute <= records.end
  claim if last_seen(records, animal, minute) is some(seen) and seen.status is :present {
    was_at(file, records.transit, animal, seen.premises, minute)
  }
}

// When the records end, an animal is `present` just where its moves show it to be, unless cattle
// aren't kept there.
pub proof fn an_animal_is_present_where_its_moves_show(
  records: Records,
  file: MoveFile,
  animal: AnimalId,
  premises: PremisesId,
) {
  require records.are_true_to(file)
  claim (last_seen(records, animal, records.end) is some(seen)
      and seen.status is :present
      and seen.premises == premises)
    == (was_at(file, records.transit, animal, premises, records.end)
      and not records.transit.has(premises))

  spec recorded = file.moves.get(animal) else []
  prove every move in recorded {
    if vouches(recorded, move, records.end, records.transit, premises, records.end) {
      next_move(recorded, move.time) is none
    }
  }
}
