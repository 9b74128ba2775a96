// Where a trace's animals are when the records end. A census may be taken when the room is full, so
// it keeps as few bytes as it can for each animal.
import ./moves { AnimalId, PremisesId }
import ./records { LastSeen, Records }
import ./search { Canceled, let_others_run }
import ./trace { Trace }

// The animals that are counted under one premises. `circle` is the least of theirs.
pub data Place {
  premises: PremisesId,
  circle: u16,
  present: u32 = 0,
  dead: u32 = 0,
  unknown: u32 = 0,
}

pub fn places(done: Trace) -> List<Place> fails Canceled {
  proved require done.is_done()

  records = done.search.records
  var listed = count_by_premises(done).values()
  listed.sort_with((a, b) => {
    let_others_run()
    a.rank(records) < b.rank(records)
  })

  listed
}

fn Place.rank(self, records: Records) -> (u16, Int, Str) {
  (@circle, -Int(@present), records.premises_name(@premises))
}

fn count_by_premises(done: Trace) -> Map<PremisesId, Place> fails Canceled {
  var counts = Map<PremisesId, Place>()
  for animal, route in done.ledger.routes {
    let_others_run()
    seen = locate(done.search.records, animal)
    circle = u16(route.size)
    edit place = counts.get_or_insert(seen.premises, Place { premises: seen.premises, circle })
    place.circle = min(place.circle, circle)
    match seen.status {
      :present => place.present += 1
      :dead => place.dead += 1
      :unknown => place.unknown += 1
    }
  }

  counts
}

pub data Member { animal: AnimalId, circle: u16 }

pub fn animals(done: Trace, premises: PremisesId) -> List<Member> fails Canceled {
  proved require done.is_done()

  records = done.search.records
  var listed = List<Member>()
  for animal, route in done.ledger.routes {
    let_others_run()
    if locate(records, animal).premises == premises {
      listed.push(Member { animal, circle: u16(route.size) })
    }
  }

  listed.sort_with((a, b) => {
    let_others_run()
    (a.circle, records.animal_name(a.animal)) < (b.circle, records.animal_name(b.animal))
  })

  listed
}

pub fn locate(records: Records, animal: AnimalId) -> LastSeen {
  records.last_seen(animal) else panic("every animal has a move, to or from somewhere")
}
