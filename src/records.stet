// The records that all traces read. They're loaded at startup, and never change.
import ./history { Gap, History, Stay }
import ./minutes { Minute }
import ./moves { AnimalId, Move, PremisesId }
import ./names { Names }

pub type Records {
  pub readonly animals: Names,
  pub readonly premises: Names,
  pub readonly end: Minute,  // Nothing is known after this, the time of the latest move.
  histories: Map<AnimalId, History> = Map(),
  stays_by_premises: Map<PremisesId, List<Stay>> = Map(),
  gaps_by_premises: Map<PremisesId, List<Gap>> = Map(),
}

pub type Unusable = no_moves | two_places(animal: Text, time: Minute)

pub Unusable is Shown {
  fn text(self) -> LogLine {
    match self {
      :no_moves => "there are no moves"
      :two_places(animal, time) =>
        "the moves of {animal} contradict each other at {minutes.text(time)}"
    }
  }
}

pub fn load(text: Str) -> Records {
  file = moves.parse(text)
  end = file.end else fail Unusable.no_moves
  var records = Records { animals: take file.animals, premises: take file.premises, end }
  for animal, listed in file.moves { records.add_animal(animal, listed) }

  records
}

fn Records.add_animal(edit self, animal: AnimalId, listed: [Move]) {
  var in_order = listed.sorted_by(move => move.time)
  in_order.dedup()  // The keepers at both ends may each report a move.
  for i in 1..in_order.size {
    if not history.can_follow(in_order[i - 1], in_order[i]) {
      fail Unusable.two_places(@animal_name(animal), in_order[i].time)
    }
  }

  rebuilt = history.rebuild(animal, in_order, @end)
  for stay in rebuilt.stays {
    @stays_by_premises.get_or_insert(stay.premises, []).push(stay)
  }

  for gap in rebuilt.gaps {
    for side in [gap.earlier?.to, gap.later.from] {
      if side is some(premises) { @gaps_by_premises.get_or_insert(premises, []).push(gap) }
    }
  }

  @histories[animal] = rebuilt
}

pub fn Records.history(self, animal: AnimalId) -> read History { @histories[animal] }

pub fn Records.stays_at(self, premises: PremisesId) -> [Stay] { @stays_by_premises[premises] }

// The gaps that began or ended there, so that the animal may have been there for some of the time.
pub fn Records.gaps_at(self, premises: PremisesId) -> [Gap] {
  @gaps_by_premises.get(premises) else []
}

pub fn Records.find_premises(self, name: Str) -> PremisesId? {
  PremisesId(try @premises.find(name))
}

pub fn Records.find_animal(self, name: Str) -> AnimalId? { AnimalId(try @animals.find(name)) }

pub fn Records.animal_name(self, animal: AnimalId) -> Str { @animals.name(u32(animal)) }

pub fn Records.premises_name(self, premises: PremisesId) -> Str { @premises.name(u32(premises)) }
