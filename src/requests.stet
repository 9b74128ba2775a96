// Parses the lines that officers send.
import ./moves { AnimalId }
import ./records { Records }

pub type Request = records | history(AnimalId)

// Why a command wasn't carried out. The connection stays open.
pub table Refusal | word: Str {
  bad_arguments   | "bad-arguments"
  unknown_animal  | "unknown-animal"
}

// Returns none if the line doesn't begin with a command.
pub fn parse(line: [u8], records: Records) -> Request? fails Refusal {
  match (try line.utf8()).words().list() {
    ["records"] => :records
    ["history", animal] => :history(find_animal(animal, records))
    ["records" | "history", ..] => fail Refusal.bad_arguments
    else => none
  }
}

fn find_animal(name: Str, records: Records) -> AnimalId {
  records.find_animal(name) else fail Refusal.unknown_animal
}
