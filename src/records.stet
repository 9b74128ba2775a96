// The records that all traces read. They're loaded at startup, and never change.
part proofs/records

import ./history {
  Contradiction, Gap, History, Stay, are_gaps_of, are_in_order, are_short_in_transit, has_stay_at,
  never_overlap,
}
import ./minutes { Minute }
import ./moves { AnimalId, Move, MoveFile, PremisesId }
import ./names { Names }
import ./whereabouts {
  contradict, is_break, is_next, is_placed, next_move, seven_days, vouches, was_at,
}

pub type Records {
  pub readonly animals: Names,
  pub readonly premises: Names,
  pub readonly end: Minute,  // Nothing is known after this, the time of the latest move.
  pub readonly transit: Set<PremisesId>,  // the premises where cattle aren't kept
  pub readonly histories: Map<AnimalId, History> = Map(),
  stays_by_premises: Map<PremisesId, List<Stay>> = Map(),
  gaps_by_premises: Map<PremisesId, List<Gap>> = Map(),
}
  // A stay is found under its own animal and its own premises, or under neither.
  claim every stay: Stay {
    is_indexed(@stays_by_premises, stay) == is_in_history(@histories, stay)
  }
  claim every animal, rebuilt in @histories {
    every stay in rebuilt.stays { stay.animal == animal }
  }
  claim is_indexed_right(@stays_by_premises)
  claim every _, rebuilt in @histories {
    are_in_order(rebuilt.moves) and rebuilt.has_stays_beside_moves()
  }

  // No animal is in two places at once.
  claim every _, rebuilt in @histories { never_overlap(rebuilt.stays) }

  // No stay on a transit premises is longer than seven days.
  claim every _, rebuilt in @histories { are_short_in_transit(rebuilt.stays, @transit) }

  // A gap is found under its own animal and the premises on each side of it, and nowhere else.
  claim every premises: PremisesId, gap: Gap {
    is_gap_indexed(@gaps_by_premises, premises, gap) == (@has_gap(gap) and gap.touches(premises))
  }
  claim every animal, rebuilt in @histories { are_gaps_of(rebuilt.gaps, animal) }

spec fn is_indexed_right(by_premises: Map<PremisesId, List<Stay>>) -> Bool {
  every premises, stays in by_premises {
    has_no_repeats(stays) and every stay in stays { stay.premises == premises }
  }
}

pub spec fn has_no_repeats(stays: [Stay]) -> Bool {
  every j in 0..stays.size {
    every i in 0..j { stays[i] != stays[j] }
  }
}

spec fn is_indexed(by_premises: Map<PremisesId, List<Stay>>, stay: Stay) -> Bool {
  by_premises.get(stay.premises) is some(stays) and stays.has(stay)
}

spec fn is_gap_indexed(
  by_premises: Map<PremisesId, List<Gap>>,
  premises: PremisesId,
  gap: Gap,
) -> Bool {
  by_premises.get(premises) is some(gaps) and gaps.has(gap)
}

spec fn is_in_history(histories: Map<AnimalId, History>, stay: Stay) -> Bool {
  histories.get(stay.animal) is some(rebuilt) and rebuilt.stays.has(stay)
}

pub spec fn Records.has(self, stay: Stay) -> Bool { is_in_history(@histories, stay) }

pub spec fn Records.has_gap(self, gap: Gap) -> Bool {
  @histories.get(gap.animal) is some(rebuilt) and rebuilt.gaps.has(gap)
}

// Whether the records have each of the file's animals and no other, with a history that's true to
// its moves.
pub spec fn Records.are_true_to(self, file: MoveFile) -> Bool {
  file.end == @end
    and (every animal, _ in @histories { file.moves.has(animal) })
    and every animal, recorded in file.moves { @has_true_history(animal, recorded) }
}

spec fn Records.has_true_history(self, animal: AnimalId, recorded: [Move]) -> Bool {
  @histories.get(animal) is some(rebuilt) and rebuilt.is_true_to(animal, recorded, @end, @transit)
}

// **No guessing.** An animal has a stay somewhere in just the minutes that its moves show it there.
pub proof fn stays_are_what_the_moves_show(
  records: Records,
  file: MoveFile,
  animal: AnimalId,
  premises: PremisesId,
  minute: Minute,
) {
  require records.are_true_to(file)
  claim was_at(file, records.transit, animal, premises, minute) == any stay: Stay {
    records.has(stay)
      and stay.animal == animal
      and stay.premises == premises
      and stay.span.has(minute)
  }

  if records.histories.get(animal) is some(rebuilt) {
    prove has_stay_at(rebuilt.stays, premises, minute)
      == was_at(file, records.transit, animal, premises, minute)
  }
}

// Every break in an animal's moves is a gap, and nothing else is.
pub proof fn gaps_are_the_breaks_in_the_moves(records: Records, file: MoveFile, gap: Gap) {
  require records.are_true_to(file)
  claim records.has_gap(gap)
    == (file.moves.get(gap.animal) is some(recorded)
      and is_break(recorded, records.transit, gap.earlier, gap.later))
}

// **Nobody is kept at a market.** If an animal is placed on a transit premises, either its next
// move leaves from there within seven days, or it arrived in that very minute and has a gap from
// then on.
pub proof fn no_animal_is_kept_in_transit(
  records: Records,
  file: MoveFile,
  stay: Stay,
  minute: Minute,
) {
  require records.are_true_to(file) and records.transit.has(stay.premises)
  require records.has(stay) and stay.span.has(minute)

  spec recorded = file.moves.get(stay.animal) else []
  claim (any move in recorded {
    is_next(recorded, minute, move)
      and move.from == stay.premises
      and move.time <= minute + seven_days
  })
    or any gap: Gap {
      records.has_gap(gap)
        and gap.animal == stay.animal
        and gap.earlier is some(arrival)
        and arrival.to == stay.premises
        and arrival.time == minute
    }

  leaves_or_breaks_off(recorded, records.end, records.transit, stay.premises, minute)
  spec later = next_move(recorded, minute)
  prove every move in recorded {
    if is_break(recorded, records.transit, move, later) {
      records.has_gap(Gap { animal: stay.animal, earlier: move, later })
    }
  }
}

pub proof fn a_gap_is_known_by_its_id(records: Records, a: Gap, b: Gap) {
  require records.has_gap(a) and records.has_gap(b)
  claim a == b or a.id() != b.id()
}

pub type Unusable = no_moves | two_places(animal: Text, time: Minute)

pub Unusable is Shown {
  fn text(self) -> LogLine {
    match self {
      :no_moves => "there are no moves"
      :two_places(animal, time) =>
        "the moves of {animal} contradict each other at {minutes.text(time)}"
    }
  }
}

pub fn load(bytes: [u8], transit_names: Set<Text> = Set()) -> Records {
  // **The records are the file's.** No move is lost, and no stay or gap is made up.
  claim if succeeds {
    any moves.parse(read) returned file { read == bytes and result.are_true_to(file) }
  }

  claim if succeeds { are_named(result.transit, transit_names, result.premises) }

  // No line that's loaded was cut short.
  claim if succeeds and bytes.last() is some(byte) { byte == '\n' }

  Records.of(moves.parse(bytes), transit_names)
}

// Whether `chosen` has the premises with those names, and no other.
spec fn are_named(chosen: Set<PremisesId>, names: Set<Text>, known: Names) -> Bool {
  every premises: PremisesId {
    chosen.has(premises) == any name in names { known.find(name) == u32(premises) }
  }
}

fn premises_named(names: Set<Text>, known: Names) -> Set<PremisesId> {
  claim are_named(result, names, known)

  var chosen = Set<PremisesId>()
  for name in names {
    if known.find(name) is some(id) { chosen.add(PremisesId(id)) }
  }

  chosen
}

fn Records.of(take file: MoveFile, transit_names: Set<Text>) -> Records fails Unusable {
  claim if succeeds { result.are_true_to(old file) }
  claim if succeeds { are_named(result.transit, transit_names, result.premises) }
  claim if succeeds {
    identical(result.animals, old file.animals) and identical(result.premises, old file.premises)
  }

  claim fails
    == (old file.end is none or any _, recorded in old file.moves { contradict(recorded) })

  end = file.end else fail Unusable.no_moves
  transit = premises_named(transit_names, file.premises)
  var records = Records { animals: take file.animals, premises: take file.premises, end, transit }
  by_animal = take file.moves
  for animal, recorded in by_animal {
    invariant every other, _ in records.histories { by_animal.has(other) }

    // Each animal that has been added still has its true history.
    invariant every other, own in by_animal {
      _rest.has(other) or records.has_true_history(other, own)
    }

    records.add_animal(animal, recorded)
  }

  records
}

fn Records.add_animal(edit self, animal: AnimalId, recorded: [Move]) fails Unusable {
  require not @histories.has(animal)
  claim fails == contradict(recorded)
  claim if succeeds { @has_true_history(animal, recorded) }
  claim every other: AnimalId {
    other == animal or @histories.get(other) == (old @histories).get(other)
  }

  rebuilt = History.of(animal, recorded, @end, @transit) catch Contradiction { time } {
    fail Unusable.two_places(@animal_name(animal), time)
  }

  index_stays(edit @stays_by_premises, rebuilt.stays)
  index_gaps(edit @gaps_by_premises, rebuilt.gaps)
  @histories[animal] = rebuilt
}

fn index_stays(edit by_premises: Map<PremisesId, List<Stay>>, stays: [Stay]) {
  proved require is_indexed_right(by_premises) and has_no_repeats(stays)
  proved require every stay in stays { not is_indexed(by_premises, stay) }
  claim is_indexed_right(by_premises)
  claim every stay: Stay {
    is_indexed(by_premises, stay) == (stays.has(stay) or is_indexed(old by_premises, stay))
  }

  for at, stay in stays {
    invariant is_indexed_right(by_premises)
    invariant every other: Stay {
      is_indexed(by_premises, other)
        == (stays[..at].has(other) or is_indexed(old by_premises, other))
    }

    by_premises.get_or_insert(stay.premises, []).push(stay)
  }
}

fn index_gaps(edit by_premises: Map<PremisesId, List<Gap>>, gaps: [Gap]) {
  claim every premises: PremisesId, gap: Gap {
    is_gap_indexed(by_premises, premises, gap)
      == ((gaps.has(gap) and gap.touches(premises))
        or is_gap_indexed(old by_premises, premises, gap))
  }

  for gap in gaps {
    if gap.earlier?.to is some(premises) { index_gap(edit by_premises, premises, gap) }
    if gap.later?.from is some(premises) and gap.earlier?.to != premises {
      index_gap(edit by_premises, premises, gap)
    }
  }
}

fn index_gap(edit by_premises: Map<PremisesId, List<Gap>>, side: PremisesId, gap: Gap) {
  claim every premises: PremisesId, other: Gap {
    is_gap_indexed(by_premises, premises, other)
      == ((other == gap and premises == side) or is_gap_indexed(old by_premises, premises, other))
  }

  by_premises.get_or_insert(side, []).push(gap)
}

pub fn Records.history(self, animal: AnimalId) -> read History {
  claim every gap: Gap {
    result.gaps.has(gap) == (@has_gap(gap) and gap.animal == animal)
  }

  claim every stay: Stay {
    result.stays.has(stay) == (@has(stay) and stay.animal == animal)
  }

  @histories[animal]
}

pub fn Records.stays_at(self, premises: PremisesId) -> [Stay] {
  claim every stay: Stay {
    result.has(stay) == (@has(stay) and stay.premises == premises)
  }

  claim has_no_repeats(result)

  @stays_by_premises[premises]
}

pub fn Records.gaps_at(self, premises: PremisesId) -> [Gap] {
  claim every gap: Gap { result.has(gap) == (@has_gap(gap) and gap.touches(premises)) }

  @gaps_by_premises.get(premises) else []
}

pub fn Records.find_premises(self, name: Str) -> PremisesId? {
  PremisesId(try @premises.find(name))
}

pub fn Records.find_animal(self, name: Str) -> AnimalId? { AnimalId(try @animals.find(name)) }

pub fn Records.animal_name(self, animal: AnimalId) -> Str { @animals.name(u32(animal)) }

pub fn Records.premises_name(self, premises: PremisesId) -> Str { @premises.name(u32(premises)) }
