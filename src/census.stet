// Where a trace's animals were in a given minute. A census may be taken when the room is full,
// which leaves it about 45 bytes for each animal. So it uses no map, and sorts places in place.
part proofs/census

import sorted { sort_unstable }
import ./history { Stay }
import ./ledger { held }
import ./minutes { Minute }
import ./moves { AnimalId, PremisesId }
import ./records { Records }
import ./sightings { LastSeen, Status, an_animal_is_last_seen_in_a_stay, last_seen }
import ./trace { Trace }
import ./yielding { Canceled, let_others_run }

// An animal that the officer holds, and how it's counted.
pub data Member { animal: AnimalId, premises: PremisesId, circle: u16, status: Status }

fn Member.new(animal: AnimalId, circle: Size, seen: LastSeen) -> Member {
  Member { animal, premises: seen.premises, circle: u16(circle), status: seen.status }
}

// The animals that are counted under one premises. `circle` is the least of theirs.
pub data Place {
  premises: PremisesId,
  circle: u16,
  present: u32 = 0,
  dead: u32 = 0,
  unknown: u32 = 0,
}

// Whether the officer holds the animal in that circle, and it's counted as it was last seen.
spec fn is_member(done: Trace, minute: Minute, member: Member) -> Bool {
  held(done.ledger.told, member.animal) is some(chain)
    and member.circle == chain.size - 1
    and last_seen(done.search.records, member.animal, minute) is some(seen)
    and member.premises == seen.premises
    and member.status == seen.status
}

spec fn are_distinct(all: [Member]) -> Bool {
  every j in 0..all.size {
    every i in 0..j { all[i].animal != all[j].animal }
  }
}

// Whether it has each animal that the officer holds, once, unless it was born later, and no other.
spec fn is_roll(done: Trace, minute: Minute, all: [Member]) -> Bool {
  are_distinct(all)
    and (every member in all { is_member(done, minute, member) })
    and every animal: AnimalId {
      held(done.ledger.told, animal) is none
        or last_seen(done.search.records, animal, minute) is none
        or any member in all { member.animal == animal }
    }
}

// Whether the place has the totals and the least circle of its members, of which there are some.
spec fn Place.sums_up(self, all: [Member]) -> Bool {
  @present == count(all, @premises, :present)
    and @dead == count(all, @premises, :dead)
    and @unknown == count(all, @premises, :unknown)
    and (any member in all { member.premises == @premises and member.circle == @circle })
    and every member in all { member.premises != @premises or member.circle >= @circle }
}

spec fn count(all: [Member], premises: PremisesId, status: Status) -> Int {
  all.count(member => member.premises == premises and member.status == status)
}

// Whether each member's premises has one row, with the right figures.
spec fn is_tally(rows: [Place], all: [Member]) -> Bool {
  (every place in rows { place.sums_up(all) })
    and every member in all { rows.count(place => place.premises == member.premises) == 1 }
}

pub fn places(done: Trace, minute: Minute) -> List<Place> fails Canceled {
  proved require done.is_done()

  // **Each held animal is counted under exactly one premises,** and no other animal is counted.
  claim if succeeds {
    any all: List<Member> { is_roll(done, minute, all) and is_tally(result, all) }
  }

  records = done.search.records
  var rows = tally(members(done, minute))
  sort_unstable(edit rows, (a, b) => {
    let_others_run()
    a.rank(records) < b.rank(records)
  })

  rows
}

// This goes through the premises' stays and not the whole trace, since an officer may ask for each
// of thousands of premises.
pub fn animals(done: Trace, premises: PremisesId, minute: Minute) -> List<Member> fails Canceled {
  proved require done.is_done()

  // It lists just the animals that `places` counts there, each once.
  claim if succeeds { are_distinct(result) }
  claim if succeeds {
    every member: Member {
      result.has(member) == (is_member(done, minute, member) and member.premises == premises)
    }
  }

  records = done.search.records
  stays = records.stays_at(premises)
  prove every member: Member {
    if is_member(done, minute, member) and member.premises == premises {
      any stay in stays {
        stay.animal == member.animal and is_counted_in(records, minute, stay)
      }
    }
  } by {
    an_animal_is_last_seen_in_a_stay(records, member.animal, minute)
  }

  var rows = List<Member>()
  rows.reserve(min(stays.size, done.ledger.routes.size))
  for at, stay in stays {
    invariant are_distinct(rows)
    invariant every member: Member {
      rows.has(member)
        == (is_member(done, minute, member) and any i in 0..at {
          stays[i].animal == member.animal and is_counted_in(records, minute, stays[i])
        })
    }

    let_others_run()
    route = done.ledger.routes.get(stay.animal) else continue
    seen = last_seen(records, stay.animal, minute) else continue
    if stay.span.first <= seen.seen_at <= stay.span.last {
      rows.push(Member(stay.animal, route.size, seen))
    }
  }

  sort_unstable(edit rows, (a, b) => {
    let_others_run()
    a.rank(records) < b.rank(records)
  })

  rows
}

fn Place.rank(self, records: Records) -> (u16, Int, Str) {
  (@circle, -Int(@present), records.premises_name(@premises))
}

fn Member.rank(self, records: Records) -> (u16, Str) { (@circle, records.animal_name(@animal)) }

fn members(done: Trace, minute: Minute) -> List<Member> fails Canceled {
  claim if succeeds { is_roll(done, minute, result) and are_by_premises(result) }

  var all = List<Member>()
  all.reserve(done.ledger.routes.size)
  for animal, route in done.ledger.routes {
    invariant are_distinct(all)
    invariant every member in all {
      is_member(done, minute, member) and not _rest.has(member.animal)
    }

    invariant every other, _ in done.ledger.routes {
      _rest.has(other)
        or last_seen(done.search.records, other, minute) is none
        or any member in all { member.animal == other }
    }

    let_others_run()
    seen = last_seen(done.search.records, animal, minute) else continue
    all.push(Member(animal, route.size, seen))
  }

  all.sort_with((a, b) => u32(a.premises) < u32(b.premises))
  all
}

fn tally(all: [Member]) -> List<Place> {
  proved require are_by_premises(all)
  claim is_tally(result, all)

  var rows = List<Place>()
  rows.reserve(all.size)
  for at, member in all {
    invariant rows.last()?.premises == all[..at].last()?.premises
    invariant are_ascending(rows)
    invariant every place in rows { place.sums_up(all[..at]) }
    invariant every i in 0..at {
      any place in rows { place.premises == all[i].premises }
    }

    if rows.last()?.premises != member.premises {
      rows.push(Place { premises: member.premises, circle: member.circle })
    }

    rows[rows.size - 1].add(member)
  }

  rows
}

fn Place.add(edit self, member: Member) {
  @circle = min(@circle, member.circle)
  match member.status {
    :present => @present += 1
    :dead => @dead += 1
    :unknown => @unknown += 1
  }
}
