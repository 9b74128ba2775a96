// Words the lines that the server sends.
import ./history { Gap, Stay }
import ./minutes { Span }
import ./moves { AnimalId, PremisesId }
import ./records { Records }

pub fn summary(records: Records) -> Text {
  counts = "{records.animals.count()} animals {records.premises.count()} premises"
  "records {counts} until {minutes.text(records.end)}\n"
}

pub fn history(animal: AnimalId, records: Records) -> Text {
  name = records.animal_name(animal)
  rebuilt = records.history(animal)
  var lines = "history {name} {rebuilt.stays.size} stays {rebuilt.gaps.size} gaps\n"
  for stay in rebuilt.stays {
    lines.add("history-stay {name} {stay_text(stay, records)}\n")
  }

  for gap in rebuilt.gaps { lines.add("history-gap {gap_text(gap, records)}\n") }

  lines
}

fn span_text(span: Span) -> Text { "{minutes.text(span.first)}/{minutes.text(span.last)}" }

fn stay_text(stay: Stay, records: Records) -> Text {
  "{records.premises_name(stay.premises)} {span_text(stay.span)}"
}

fn gap_text(gap: Gap, records: Records) -> Text {
  last_seen = if gap.earlier is some(move) {
    "{place_text(move.to, "(death)", records)} {minutes.text(move.time)}"
  } else {
    "? ?"
  }

  next_seen = "{place_text(gap.later.from, "(birth)", records)} {minutes.text(gap.later.time)}"
  "{records.animal_name(gap.animal)} after {last_seen} before {next_seen}"
}

fn place_text(place: PremisesId?, if_blank: Str, records: Records) -> Str {
  if place is some(premises) { records.premises_name(premises) } else { if_blank }
}
