// Words the lines that the server sends.
import ./census { Member, Place }
import ./chains { Cut, Link, Query }
import ./history { Gap, Stay }
import ./ledger { Event }
import ./minutes { Minute, Span }
import ./moves { AnimalId, PremisesId }
import ./records { Records }
import ./requests { Refusal }
import ./sightings { last_seen }

const lines_per_piece = 1_000  // A whole list may be too long to hold as text.

pub fn summary(records: Records) -> Text {
  counts = "{records.animals.count()} animals {records.premises.count()} premises"
  "records {counts} until {minutes.text(records.end)}\n"
}

pub fn history(animal: AnimalId, records: Records) -> Text {
  name = records.animal_name(animal)
  rebuilt = records.history(animal)
  var lines = "history {name} {rebuilt.stays.size} stays {rebuilt.gaps.size} gaps\n"
  for stay in rebuilt.stays {
    lines.add("history-stay {name} {stay_text(stay, records)}\n")
  }

  for gap in rebuilt.gaps { lines.add("history-gap {gap_text(gap, records)}\n") }

  lines
}

pub fn started(name: Str, query: Query) -> Text { "started {name} {span_text(query.window)}\n" }

pub fn cut(name: Str, made: Cut, records: Records) -> Text {
  match made {
    :stop(animal) => "stopped {name} {records.animal_name(animal)}\n"
    :exclusion(premises) => "excluded {name} {records.premises_name(premises)}\n"
  }
}

pub fn refused(refusal: Refusal) -> Text { "refused {refusal.word}\n" }

pub fn out_of_room(name: Str) -> Text { "ended {name} out-of-room\n" }

pub fn send_places<E>(
  name: Str,
  minute: Minute,
  places: [Place],
  records: Records,
  send: fn(Text) fails E,
) {
  animals = places.sum(place => Int(place.present) + place.dead + place.unknown)
  send("places {name} {places.size} premises {animals} animals at {minutes.text(minute)}\n")
  for piece in places.chunks(lines_per_piece) {
    send(piece.map(place => place_line(name, place, records)).join(""))
  }
}

fn place_line(name: Str, place: Place, records: Records) -> Text {
  counts = "{place.present} present {place.dead} dead {place.unknown} unknown"
  "place {name} {records.premises_name(place.premises)} circle {place.circle} {counts}\n"
}

pub fn send_animals<E>(
  name: Str,
  premises: PremisesId,
  minute: Minute,
  members: [Member],
  records: Records,
  send: fn(Text) fails E,
) {
  place = records.premises_name(premises)
  send("animals {name} {place} {members.size} animals at {minutes.text(minute)}\n")
  for piece in members.chunks(lines_per_piece) {
    send(piece.map(member => animal_line(name, member, minute, records)).join(""))
  }
}

fn animal_line(name: Str, member: Member, minute: Minute, records: Records) -> Text {
  // A member doesn't keep the time of its move, since a census has to fit beside a full room.
  seen = last_seen(records, member.animal, minute) else panic("a counted animal has been born")
  since = seen.since.map(time => minutes.text(time)) else "?"
  status = "{member.status.name} since {since}"
  "animal {name} {records.animal_name(member.animal)} circle {member.circle} {status}\n"
}

pub fn events(name: Str, batch: [Event], records: Records) -> Text {
  batch.map(event => event_line(name, event, records)).join("")
}

fn event_line(name: Str, event: Event, records: Records) -> Text {
  match event {
    :contact(chain) => "contact {name} {chain_text(chain, records)}\n"
    :rerouted(chain) => "rerouted {name} {chain_text(chain, records)}\n"
    :dropped(animal) => "dropped {name} {records.animal_name(animal)}\n"
    :gap(gap) => "gap {name} {gap_text(gap, records)}\n"
    :done(animals, gaps, is_exhausted) => {
      ending = if is_exhausted { "exhausted" } else { "at-limit" }
      "done {name} {animals} animals {gaps} gaps {ending}\n"
    }
  }
}

fn chain_text(chain: [Link], records: Records) -> Text {
  circle = chain.size - 1
  links = chain.map(link => link_text(link, records)).join(" | ")
  "{records.animal_name(chain[circle].animal)} circle {circle} | {links}"
}

fn link_text(link: Link, records: Records) -> Text {
  who_and_when = "{records.animal_name(link.animal)} {minutes.text(link.time)}"
  match link.evidence {
    :named => who_and_when
    :in_herd(stay) => "{who_and_when} at {stay_text(stay, records)}"
    :met(own, source) => {
      other = "{records.animal_name(source.animal)} {span_text(source.span)}"
      "{who_and_when} at {stay_text(own, records)} with {other}"
    }
  }
}

fn span_text(span: Span) -> Text { "{minutes.text(span.first)}/{minutes.text(span.last)}" }

fn stay_text(stay: Stay, records: Records) -> Text {
  "{records.premises_name(stay.premises)} {span_text(stay.span)}"
}

fn gap_text(gap: Gap, records: Records) -> Text {
  last_seen = if gap.earlier is some(move) {
    "{place_text(move.to, "(death)", records)} {minutes.text(move.time)}"
  } else {
    "? ?"
  }

  next_seen = if gap.later is some(move) {
    "{place_text(move.from, "(birth)", records)} {minutes.text(move.time)}"
  } else {
    "? ?"
  }

  "{records.animal_name(gap.animal)} after {last_seen} before {next_seen}"
}

fn place_text(place: PremisesId?, if_blank: Str, records: Records) -> Str {
  if place is some(premises) { records.premises_name(premises) } else { if_blank }
}
