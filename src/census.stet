// Where a trace's animals are when the records end. A census may be taken when the room is full,
// which leaves it about 45 bytes for each animal. So it uses no map, and it sorts in place.
import sorted { sort_unstable }
import ./moves { AnimalId, PremisesId }
import ./records { LastSeen, Records, Status }
import ./search { Canceled, let_others_run }
import ./trace { Trace }

// An animal that the officer holds, and how it's counted.
pub data Member { animal: AnimalId, premises: PremisesId, circle: u16, status: Status }

// The animals that are counted under one premises. `circle` is the least of theirs.
pub data Place {
  premises: PremisesId,
  circle: u16,
  present: u32 = 0,
  dead: u32 = 0,
  unknown: u32 = 0,
}

pub fn places(done: Trace) -> List<Place> fails Canceled {
  proved require done.is_done()

  records = done.search.records
  var listed = tally(members(done))
  sort_unstable(edit listed, (a, b) => {
    let_others_run()
    a.rank(records) < b.rank(records)
  })

  listed
}

pub fn animals(done: Trace, premises: PremisesId) -> List<Member> fails Canceled {
  proved require done.is_done()

  records = done.search.records
  var listed = members(done)
  listed.retain(member => member.premises == premises)
  sort_unstable(edit listed, (a, b) => {
    let_others_run()
    a.rank(records) < b.rank(records)
  })

  listed
}

fn Place.rank(self, records: Records) -> (u16, Int, Str) {
  (@circle, -Int(@present), records.premises_name(@premises))
}

fn Member.rank(self, records: Records) -> (u16, Str) { (@circle, records.animal_name(@animal)) }

pub fn locate(records: Records, animal: AnimalId) -> LastSeen {
  records.last_seen(animal) else panic("every animal has a move, to or from somewhere")
}

fn members(done: Trace) -> List<Member> fails Canceled {
  var all = List<Member>()
  all.reserve(done.ledger.routes.size)
  for animal, route in done.ledger.routes {
    let_others_run()
    LastSeen { premises, status, .. } = locate(done.search.records, animal)
    all.push(Member { animal, premises, circle: u16(route.size), status })
  }

  all
}

fn tally(take all: List<Member>) -> List<Place> {
  sort_unstable(edit all, (a, b) => u32(a.premises) < u32(b.premises))
  var listed = List<Place>()
  listed.reserve(all.size)
  for member in all {
    if listed.last()?.premises != member.premises {
      listed.push(Place { premises: member.premises, circle: member.circle })
    }

    listed[listed.size - 1].add(member)
  }

  listed
}

fn Place.add(edit self, member: Member) {
  @circle = min(@circle, member.circle)
  match member.status {
    :present => @present += 1
    :dead => @dead += 1
    :unknown => @unknown += 1
  }
}
