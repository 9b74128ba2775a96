// Parses the lines that officers send.
import ./chains { Cut, Query, Subject }
import ./minutes { Direction, Minute, Span }
import ./moves { AnimalId, PremisesId }
import ./names
import ./records { Records }
import ./trace { CircleNumber }

pub type Listing = places(Minute) | animals(PremisesId, Minute)

pub type Request =
  | records
  | history(AnimalId)
  | trace(name: Text, query: Query, widest: CircleNumber)
  | widen(name: Text, widest: CircleNumber)
  | cut(name: Text, cut: Cut)
  | list(name: Text, listing: Listing)
  | close(name: Text)

// Whether the request may change the trace with that name. Asking for a list doesn't.
pub spec fn Request.is_for(self, name: Text) -> Bool {
  self is :trace(own, _, _) | :widen(own, _) | :cut(own, _) | :close(own) and own == name
}

// Why a command wasn't carried out. The connection stays open.
pub table Refusal  | word: Str {
  not_a_command    | "not-a-command"
  bad_arguments    | "bad-arguments"
  bad_name         | "bad-name"
  bad_dates        | "bad-dates"
  bad_circles      | "bad-circles"
  after_records    | "after-records"
  unknown_animal   | "unknown-animal"
  unknown_premises | "unknown-premises"
  unknown_trace    | "unknown-trace"
  own_herd         | "own-herd"
  name_in_use      | "name-in-use"
  too_many_traces  | "too-many-traces"
}

// Returns none if the line doesn't begin with a command.
pub fn parse(line: [u8], records: Records) -> Request? fails Refusal {
  match (try line.utf8()).words().list() {
    ["records"] => :records
    ["history", animal] => :history(find_animal(animal, records))
    ["trace", name, direction, kind, subject, first, last, circles] => {
      if not names.is_valid(name) { fail Refusal.bad_name }
      query = Query {
        direction: Direction.from_name(direction) else fail Refusal.bad_arguments,
        subject: find_subject(kind, subject, records),
        window: parse_window(first, last, records),
      }

      :trace(name, query, parse_circles(circles))
    }
    ["widen", name, circles] => :widen(name, parse_circles(circles))
    ["stop", name, animal] => :cut(name, :stop(find_animal(animal, records)))
    ["exclude", name, premises] => :cut(name, :exclusion(find_premises(premises, records)))
    ["places", name] => :list(name, :places(records.end))
    ["places", name, time] => :list(name, :places(parse_time(time, records)))
    ["animals", name, premises] =>
      :list(name, :animals(find_premises(premises, records), records.end))
    ["animals", name, premises, time] =>
      :list(name, :animals(find_premises(premises, records), parse_time(time, records)))
    ["close", name] => :close(name)
    [
      "records" | "history" | "trace" | "widen" | "stop" | "exclude" | "places" | "animals"
        | "close",
      ..,
    ] => fail Refusal.bad_arguments
    else => none
  }
}

fn find_animal(name: Str, records: Records) -> AnimalId {
  records.find_animal(name) else fail Refusal.unknown_animal
}

fn find_premises(name: Str, records: Records) -> PremisesId {
  records.find_premises(name) else fail Refusal.unknown_premises
}

fn find_subject(kind: Str, name: Str, records: Records) -> Subject {
  match kind {
    "herd" => :herd(find_premises(name, records))
    "animal" => :animal(find_animal(name, records))
    else => fail Refusal.bad_arguments
  }
}

// The window is cut off where the records end, since finding nobody after that would mean nothing.
fn parse_window(first_text: Str, last_text: Str, records: Records) -> Span {
  first = minutes.parse_day_or_minute(first_text)?.first else fail Refusal.bad_dates
  last = minutes.parse_day_or_minute(last_text)?.last else fail Refusal.bad_dates
  if first > last { fail Refusal.bad_dates }
  if first > records.end { fail Refusal.after_records }
  Span { first, last: min(last, records.end) }
}

// A date stands for the last of its minutes that the records cover.
fn parse_time(text: Str, records: Records) -> Minute { parse_window(text, text, records).last }

fn parse_circles(text: Str) -> CircleNumber {
  count = text.parse_digits(10) else fail Refusal.bad_circles
  CircleNumber.of(count) else fail Refusal.bad_circles
}
