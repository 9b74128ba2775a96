// The records that all traces read. They're loaded at startup, and never change.
import ./minutes { Minute }
import ./moves { AnimalId, PremisesId }
import ./names { Names }

pub type Records {
  pub readonly animals: Names,
  pub readonly premises: Names,
  pub readonly end: Minute,  // Nothing is known after this, the time of the latest move.
}

pub data NoMoves {}

pub NoMoves is Shown {
  fn text(self) -> LogLine { "there are no moves" }
}

pub fn load(text: Str) -> Records {
  file = moves.parse(text)
  end = file.end else fail NoMoves {}
  Records { animals: take file.animals, premises: take file.premises, end }
}
