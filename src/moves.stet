// Reads the file of moves, which is CSV with the columns animal, time, from and to.
import csv
import ./minutes { Minute }
import ./names { Names }

pub type AnimalId = distinct u32
pub type PremisesId = distinct u32

// `time` is the animal's first minute at `to`, and the minute before is its last at `from`.
// A birth has no `from`, and a death has no `to`.
pub data Move { time: Minute, from: PremisesId?, to: PremisesId? }

pub data MoveFile {
  animals: Names = Names(),
  premises: Names = Names(),
  moves: Map<AnimalId, List<Move>> = Map(),  // in the order of their lines
  end: Minute? = none,                       // the time of the latest move
}

pub type Fault = missing_column | bad_name | bad_time | goes_nowhere
pub data BadLine { line: Size, fault: Fault }

pub BadLine is Shown {
  fn text(self) -> LogLine {
    match @fault {
      :missing_column => "the columns have to include animal, time, from and to"
      :bad_name => "line {@line}: a name is 1 to {names.max_size} letters, digits or any of -_./"
      :bad_time => "line {@line}: a time is written as 2026-03-02T09:30"
      :goes_nowhere => "line {@line}: from and to have to differ"
    }
  }
}

// One bad line fails the whole file, since a trace without it could miss an animal and not say so.
pub fn parse(text: Str) -> MoveFile {
  var file = MoveFile {}, rows = csv.named_reader(text, ',')
  while rows.next() {
    file.add_row(rows) catch Fault(fault) { fail BadLine { line: rows.row_number, fault } }
  }

  file
}

fn MoveFile.add_row(edit self, row: csv.Reader) {
  animal = AnimalId(@animals.find_or_add(checked_name(cell(row, "animal"))))
  time = minutes.parse(cell(row, "time")) else fail Fault.bad_time
  from = @premises_id(cell(row, "from"))
  to = @premises_id(cell(row, "to"))
  if from == to { fail Fault.goes_nowhere }

  @moves.get_or_insert(animal, []).push(Move { time, from, to })
  @end = max(@end else time, time)
}

fn MoveFile.premises_id(edit self, name: Str) -> PremisesId? {
  if name.is_empty() { none } else { PremisesId(@premises.find_or_add(checked_name(name))) }
}

fn cell(row: csv.Reader, column: Str) -> Str { row.get(column) else fail Fault.missing_column }

fn checked_name(name: Str) -> Str {
  if names.is_valid(name) { name } else { fail Fault.bad_name }
}
