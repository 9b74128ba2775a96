// Where a trace's animals are when the records end. A census may be taken when the room is full,
// which leaves it about 45 bytes for each animal. So it uses no map, and it sorts in place.
import sorted { sort_unstable }
import ./moves { AnimalId, PremisesId }
import ./records { LastSeen, Records, Status }
import ./search { Canceled, let_others_run }
import ./trace { Trace }

// An animal that the officer holds, and how it's counted.
pub data Member { animal: AnimalId, premises: PremisesId, circle: u16, status: Status }

fn Member.new(animal: AnimalId, circle: Size, seen: LastSeen) -> Member {
  Member { animal, premises: seen.premises, circle: u16(circle), status: seen.status }
}

// The animals that are counted under one premises. `circle` is the least of theirs.
pub data Place {
  premises: PremisesId,
  circle: u16,
  present: u32 = 0,
  dead: u32 = 0,
  unknown: u32 = 0,
}

pub fn places(done: Trace) -> List<Place> fails Canceled {
  proved require done.is_done()

  records = done.search.records
  var listed = tally(members(done))
  sort_unstable(edit listed, (a, b) => {
    let_others_run()
    a.rank(records) < b.rank(records)
  })

  listed
}

// This goes through the premises' stays and not the whole trace, since an officer may ask for each
// of thousands of premises.
pub fn animals(done: Trace, premises: PremisesId) -> List<Member> fails Canceled {
  proved require done.is_done()

  records = done.search.records
  stays = records.stays_at(premises)
  var listed = List<Member>()
  listed.reserve(min(stays.size, done.ledger.routes.size))
  for stay in stays {
    let_others_run()
    route = done.ledger.routes.get(stay.animal) else continue
    seen = locate(records, stay.animal)
    if stay.span.first <= seen.minute() <= stay.span.last {
      listed.push(Member(stay.animal, route.size, seen))
    }
  }

  sort_unstable(edit listed, (a, b) => {
    let_others_run()
    a.rank(records) < b.rank(records)
  })

  listed
}

fn Place.rank(self, records: Records) -> (u16, Int, Str) {
  (@circle, -Int(@present), records.premises_name(@premises))
}

fn Member.rank(self, records: Records) -> (u16, Str) { (@circle, records.animal_name(@animal)) }

pub fn locate(records: Records, animal: AnimalId) -> LastSeen {
  records.last_seen(animal) else panic("every animal has a move, to or from somewhere")
}

fn members(done: Trace) -> List<Member> fails Canceled {
  var all = List<Member>()
  all.reserve(done.ledger.routes.size)
  for animal, route in done.ledger.routes {
    let_others_run()
    all.push(Member(animal, route.size, locate(done.search.records, animal)))
  }

  all
}

fn tally(take all: List<Member>) -> List<Place> {
  sort_unstable(edit all, (a, b) => u32(a.premises) < u32(b.premises))
  var listed = List<Place>()
  listed.reserve(all.size)
  for member in all {
    if listed.last()?.premises != member.premises {
      listed.push(Place { premises: member.premises, circle: member.circle })
    }

    listed[listed.size - 1].add(member)
  }

  listed
}

fn Place.add(edit self, member: Member) {
  @circle = min(@circle, member.circle)
  match member.status {
    :present => @present += 1
    :dead => @dead += 1
    :unknown => @unknown += 1
  }
}
