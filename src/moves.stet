// Reads the file of moves, which is CSV with the columns animal, time, from and to.
import csv
import ./minutes { Minute }
import ./names { Names, TwoSpellings }

pub type AnimalId = distinct u32
pub type PremisesId = distinct u32

// `time` is the animal's first minute at `to`, and the minute before is its last at `from`.
// A birth has no `from`, and a death has no `to`.
pub data Move { time: Minute, from: PremisesId?, to: PremisesId? }

pub data MoveFile {
  animals: Names = Names(),
  premises: Names = Names(),
  moves: Map<AnimalId, List<Move>> = Map(),  // in the order of their lines
  end: Minute? = none,                       // the time of the latest move
}

pub type Fault =
  | missing_column
  | bad_name
  | two_spellings(first: Text, second: Text)
  | bad_time
  | goes_nowhere
  | several_lines
  | cut_short

pub data BadLine { line: Size, fault: Fault }
pub data NotText {}

pub BadLine is Shown {
  fn text(self) -> LogLine {
    match @fault {
      :missing_column => "the columns have to include animal, time, from and to"
      :bad_name => "line {@line}: {names.rule()}"
      :two_spellings(first, second) => "line {@line}: {second} and {first} differ only in case"
      :bad_time => "line {@line}: a time is written as 2026-03-02T09:30"
      :goes_nowhere => "line {@line}: from and to have to differ"
      :several_lines => "line {@line}: a quoted cell runs over more than one line"
      :cut_short => "line {@line}: the file may have been cut short, and has to end with a newline"
    }
  }
}

// One bad line fails the whole file, since a trace without it could miss an animal and not say so.
pub fn parse(bytes: [u8]) -> MoveFile {
  claim if succeeds and bytes.last() is some(byte) { byte == '\n' }

  // This comes first, since a cut may also leave half a row, or half a character.
  if bytes.last() is some(byte) and byte != '\n' {
    fail BadLine { line: bytes.count(each => each == '\n') + 1, fault: :cut_short }
  }

  text = bytes.utf8() else fail NotText {}

  // A named reader goes past the header by itself, so a plain one checks that first.
  var header = csv.reader(text, ',')
  _ = next_row(edit header)
  read_rows(csv.named_reader(text, ','))
}

// CSV lets a quoted cell have line breaks, but then two stray quotes hide the moves between them.
fn next_row(edit rows: csv.Reader) -> Bool {
  has_row = rows.next() catch error {
    if error.line > rows.line { fail BadLine { line: rows.line, fault: :several_lines } }
    fail error
  }

  if rows.row.any(text => text.has('\n') or text.has('\r')) {
    fail BadLine { line: rows.line, fault: :several_lines }
  }

  has_row
}

fn read_rows(take rows: csv.Reader) -> MoveFile {
  claim if succeeds { result.ends_at_latest_move() }
  claim if succeeds { result.moves_every_animal() }

  // It reads to the end, and adds each row.
  claim if succeeds {
    last csv.Reader.next returned false and MoveFile.add_row never failed
  }

  claim if succeeds {
    MoveFile.add_row.calls.size == csv.Reader.next.calls.size - 1
  }

  var file = MoveFile {}
  while next_row(edit rows) {
    file.add_row(rows) catch Fault(fault) { fail BadLine { line: rows.line, fault } }
  }

  file
}

spec fn MoveFile.ends_at_latest_move(self) -> Bool {
  end = @end else return @moves.is_empty()
  (every _, moves in @moves {
    every move in moves { move.time <= end }
  })
    and any _, moves in @moves {
      any move in moves { move.time == end }
    }
}

// Whether each animal has a move, and each move is to or from somewhere.
pub spec fn MoveFile.moves_every_animal(self) -> Bool {
  every _, moves in @moves {
    not moves.is_empty() and every move in moves { move.from != move.to }
  }
}

// Whether the row says that the animal made the move.
spec fn MoveFile.reads(self, row: csv.Reader, animal: AnimalId, move: Move) -> Bool {
  row.get("animal") is some(name)
    and @animals.find(name) == u32(animal)
    and row.get("time") is some(time)
    and minutes.parse(time) == move.time
    and row.get("from") is some(from)
    and @is_called(move.from, from)
    and row.get("to") is some(to)
    and @is_called(move.to, to)
}

spec fn MoveFile.is_called(self, place: PremisesId?, name: Str) -> Bool {
  if place is some(premises) { @premises.find(name) == u32(premises) } else { name.is_empty() }
}

fn MoveFile.add_row(edit self, row: csv.Reader) {
  // The row's move is added to its animal's, and all that was read before stays as it was.
  claim if succeeds {
    any animal: AnimalId, move: Move {
      @reads(row, animal, move)
        and @moves.get(animal) is some(moves)
        and moves == ((old @moves).get(animal) else []) + [move]
        and every other: AnimalId {
          other == animal or @moves.get(other) == (old @moves).get(other)
        }
    }
  }

  claim @animals.keeps(old @animals) and @premises.keeps(old @premises)
  claim if succeeds and (old self).ends_at_latest_move() { @ends_at_latest_move() }
  claim if succeeds and (old self).moves_every_animal() { @moves_every_animal() }

  animal = AnimalId(id_of(cell(row, "animal"), edit @animals))
  time = minutes.parse(cell(row, "time")) else fail Fault.bad_time
  from = @premises_id(cell(row, "from"))
  to = @premises_id(cell(row, "to"))
  if from == to { fail Fault.goes_nowhere }

  @moves.get_or_insert(animal, []).push(Move { time, from, to })
  @end = max(@end else time, time)
  prove @reads(row, animal, Move { time, from, to })
}

fn MoveFile.premises_id(edit self, name: Str) -> PremisesId? {
  if name.is_empty() { none } else { PremisesId(id_of(name, edit @premises)) }
}

fn cell(row: csv.Reader, column: Str) -> Str { row.get(column) else fail Fault.missing_column }

fn id_of(name: Str, edit known: Names) -> u32 fails Fault {
  if not names.is_valid(name) { fail Fault.bad_name }
  known.find_or_add(name) catch TwoSpellings { first, second } {
    fail Fault.two_spellings(first, second)
  }
}
