// The records that all traces read. They're loaded at startup, and never change.
import ./history { Contradiction, Gap, History, Stay }
import ./minutes { Minute }
import ./moves { AnimalId, Move, PremisesId }
import ./names { Names }

pub type Records {
  pub readonly animals: Names,
  pub readonly premises: Names,
  pub readonly end: Minute,  // Nothing is known after this, the time of the latest move.
  histories: Map<AnimalId, History> = Map(),
  stays_by_premises: Map<PremisesId, List<Stay>> = Map(),
  gaps_by_premises: Map<PremisesId, List<Gap>> = Map(),
}
  // A stay is found under its own animal and its own premises, or under neither.
  claim every stay: Stay {
    is_listed(@stays_by_premises, stay) == is_in_history(@histories, stay)
  }
  claim every animal, rebuilt in @histories {
    every stay in rebuilt.stays { stay.animal == animal }
  }
  claim is_filed_right(@stays_by_premises)

spec fn is_filed_right(by_premises: Map<PremisesId, List<Stay>>) -> Bool {
  every premises, stays in by_premises {
    every stay in stays { stay.premises == premises }
  }
}

spec fn is_listed(by_premises: Map<PremisesId, List<Stay>>, stay: Stay) -> Bool {
  by_premises.get(stay.premises) is some(stays) and stays.has(stay)
}

spec fn is_in_history(histories: Map<AnimalId, History>, stay: Stay) -> Bool {
  histories.get(stay.animal) is some(rebuilt) and rebuilt.stays.has(stay)
}

pub spec fn Records.has(self, stay: Stay) -> Bool { is_in_history(@histories, stay) }

pub type Unusable = no_moves | two_places(animal: Text, time: Minute)

pub Unusable is Shown {
  fn text(self) -> LogLine {
    match self {
      :no_moves => "there are no moves"
      :two_places(animal, time) =>
        "the moves of {animal} contradict each other at {minutes.text(time)}"
    }
  }
}

pub fn load(text: Str) -> Records {
  file = moves.parse(text)
  end = file.end else fail Unusable.no_moves
  var records = Records { animals: take file.animals, premises: take file.premises, end }
  for animal, listed in file.moves { records.add_animal(animal, listed) }

  records
}

fn Records.add_animal(edit self, animal: AnimalId, listed: [Move]) {
  require not @histories.has(animal)

  rebuilt = History.of(animal, listed, @end) catch Contradiction { time } {
    fail Unusable.two_places(@animal_name(animal), time)
  }

  list_stays(edit @stays_by_premises, rebuilt.stays)
  for gap in rebuilt.gaps {
    for side in [gap.earlier?.to, gap.later.from] {
      if side is some(premises) { @gaps_by_premises.get_or_insert(premises, []).push(gap) }
    }
  }

  @histories[animal] = rebuilt
}

fn list_stays(edit by_premises: Map<PremisesId, List<Stay>>, stays: [Stay]) {
  proved require is_filed_right(by_premises)
  claim is_filed_right(by_premises)
  claim every stay: Stay {
    is_listed(by_premises, stay) == (stays.has(stay) or is_listed(old by_premises, stay))
  }

  for at, stay in stays {
    invariant is_filed_right(by_premises)
    invariant every other: Stay {
      is_listed(by_premises, other) == (stays[..at].has(other) or is_listed(old by_premises, other))
    }

    by_premises.get_or_insert(stay.premises, []).push(stay)
  }
}

pub fn Records.history(self, animal: AnimalId) -> read History {
  claim every stay: Stay {
    result.stays.has(stay) == (@has(stay) and stay.animal == animal)
  }

  @histories[animal]
}

pub fn Records.stays_at(self, premises: PremisesId) -> [Stay] {
  claim every stay: Stay {
    result.has(stay) == (@has(stay) and stay.premises == premises)
  }

  @stays_by_premises[premises]
}

// The gaps that began or ended there, so that the animal may have been there for some of the time.
pub fn Records.gaps_at(self, premises: PremisesId) -> [Gap] {
  @gaps_by_premises.get(premises) else []
}

pub fn Records.find_premises(self, name: Str) -> PremisesId? {
  PremisesId(try @premises.find(name))
}

pub fn Records.find_animal(self, name: Str) -> AnimalId? { AnimalId(try @animals.find(name)) }

pub fn Records.animal_name(self, animal: AnimalId) -> Str { @animals.name(u32(animal)) }

pub fn Records.premises_name(self, premises: PremisesId) -> Str { @premises.name(u32(premises)) }
