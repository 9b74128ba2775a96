// A slow, plain tracer, and small random worlds to try it in. It works from the raw moves, a minute
// at a time, and calls none of the server's code.
import random

pub const animal_count = 10
pub const premises_count = 7
const day = 24 * 60
const week = 7 * day

// Moves are made only in the first few minutes of each week, so that two are often in the same
// minute, or within a minute of seven days apart.
const week_count = 5
const busy_minutes = 12
const move_times = in_each_week(0, busy_minutes - 1)

// The minutes to look at. One that's left out is the same as the latest before it that isn't.
pub const times = in_each_week(-1, busy_minutes)

fn in_each_week(first: Int, last: Int) -> List<Int> {
  var all = List<Int>()
  for weeks in 0..week_count {
    for minute in first..=last { all.push(weeks * week + minute) }
  }

  all
}

pub fn times_between(first: Int, last: Int) -> List<Int> {
  times.filter(minute => first <= minute <= last)
}

pub fn random_time(first: Int, last: Int, edit rng: random.Rng) -> Int {
  rng.choice(times_between(first, last)) else panic("the span has one of the times")
}

pub data Row { animal: Int, minute: Int, from: Int?, to: Int? }

// The animals are called a0, a1 and so on, and the premises p0, p1 and so on.
pub data World { rows: List<Row>, transit: List<Int> }

pub fn number_in(name: Str) -> Int {
  name[1..].to_int() else panic("the name is a letter and a number")
}

pub data Question {
  is_forward: Bool,
  is_herd: Bool,
  subject: Int,
  first: Int,
  last: Int,
  stopped: Set<Int> = Set(),
  excluded: Set<Int> = Set(),
}

// Stays often begin or end together. Some moves are missing, some are recorded twice,
// and some animals die. Cattle aren't kept at up to three of the premises.
pub fn random_world(edit rng: random.Rng) -> World {
  var rows = List<Row>()
  for animal in 0..animal_count {
    var at = rng.below(20), place: Int? = none
    while move_times.get(at) is some(minute) {
      from: Int? = if rng.below(8) == 0 { rng.below(premises_count) } else { place }
      to: Int? = if from is some(here) {
        if rng.below(12) == 0 {
          none
        } else {
          (here + 1 + rng.below(premises_count - 1)) % premises_count
        }
      } else {
        rng.below(premises_count)
      }

      rows.grow_by(if rng.below(10) == 0 { 2 } else { 1 }, Row { animal, minute, from, to })
      if to is none and rng.below(4) > 0 { break }
      place = to
      at += 2 + rng.below(16)
    }
  }

  rng.shuffle(edit rows)
  World { rows, transit: List.filled_by(rng.below(4), _ => rng.below(premises_count)) }
}

pub fn World.random_question(self, edit rng: random.Rng) -> Question {
  row = @rows[rng.below(@rows.size)]
  is_herd = rng.below(2) == 0
  subject = if is_herd { row.to else row.from else panic("a move has an end") } else { row.animal }
  first = random_time(times[0], row.minute, edit rng)
  last = random_time(row.minute, times[times.size - 1], edit rng)
  Question { is_forward: rng.below(2) == 0, is_herd, subject, first, last }
}

pub fn time_text(minute: Int) -> Text {
  if minute == -1 { return "1969-12-31T23:59" }
  clock = "{(minute % day / 60).zero_pad(2)}:{(minute % 60).zero_pad(2)}"
  "1970-01-{(1 + minute / day).zero_pad(2)}T{clock}"
}

pub fn World.csv(self) -> Text {
  lines =
    @rows.map(row => "a{row.animal},{time_text(row.minute)},{cell(row.from)},{cell(row.to)}\n")
  "animal,time,from,to\n{lines.join("")}"
}

pub fn World.transit_names(self) -> Set<Text> { Set.of(@transit.map(place => cell(place))) }

fn cell(place: Int?, if_blank: Str = "") -> Text {
  if place is some(number) { "p{number}" } else { if_blank }
}

// Where the records show the animal to have been.
pub fn World.place(self, animal: Int, minute: Int) -> Int? {
  if @rows.all(row => row.minute < minute) { return none }
  own = @rows.filter(row => row.animal == animal).sorted_by(row => row.minute)
  latest = own.last_where(row => row.minute <= minute)
  next = own.first_where(row => row.minute > minute)
  if next is some(leaving) and leaving.minute == minute + 1 and leaving.from is not none {
    return leaving.from
  }

  arrival = try latest
  has_stayed = if next is some(leaving) {
    leaving.from == arrival.to and not @is_overdue(arrival, leaving)
  } else {
    not @is_transit(arrival.to)
  }

  if arrival.minute == minute or has_stayed { arrival.to } else { none }
}

pub fn World.has_premises(self, place: Int) -> Bool {
  @rows.any(row => row.from == place or row.to == place)
}

fn World.is_transit(self, place: Int?) -> Bool { place is some(number) and @transit.has(number) }

// Whether the animal came to a transit premises, and didn't move again for over seven days.
fn World.is_overdue(self, arrival: Row?, next: Row?) -> Bool {
  arrival is some(came)
    and next is some(went)
    and @is_transit(came.to)
    and went.minute - came.minute > week
}

// For each circle up to `widest`, the soonest minute at which it or a narrower one reaches each
// animal.
pub fn World.trace(self, question: Question, widest: Int) -> List<Map<Int, Int>> {
  var window = times_between(question.first, question.last)
  if not question.is_forward { window.reverse() }
  places = window.map(minute => List.filled_by(animal_count, animal => @place(animal, minute)))

  var circles = List<Map<Int, Int>>()
  for circle in 0..=widest {
    var reached = Map<Int, Int>(), followed = Set<Int>()
    for at, minute in window {
      if circle > 0 {
        for animal, since in circles[circle - 1] {
          if since == minute and not question.stopped.has(animal) { followed.add(animal) }
        }
      }

      for animal, place in places[at] {
        is_subject = if question.is_herd {
          place == question.subject
        } else {
          animal == question.subject
        }

        has_met = place is some(here)
          and not question.excluded.has(here)
          and followed.any(other => places[at][other] == place)
        if (is_subject or has_met) and not reached.has(animal) { reached[animal] = minute }
      }
    }

    circles.push(reached)
  }

  circles
}

pub data Break { animal: Int, before: Row?, after: Row? }

// Each move that's overdue or doesn't start where its animal was last seen, after the move that it
// was seen in. Also each last move to a transit premises, with no move after it.
pub fn World.breaks(self) -> List<Break> {
  var breaks = List<Break>()
  for row in @rows {
    is_last = @rows.all(other => other.animal != row.animal or other.minute <= row.minute)
    if is_last and @is_transit(row.to) {
      breaks.push_unique(Break { animal: row.animal, before: row, after: none })
    }

    before = @rows
      .filter(other => other.animal == row.animal and other.minute < row.minute)
      .max_by(other => other.minute)
    is_first_birth = before is none and row.from is none
    joins_up = row.from is not none and row.from == before?.to
    if is_first_birth or (joins_up and not @is_overdue(before, row)) { continue }
    breaks.push_unique(Break { animal: row.animal, before, after: row })
  }

  breaks
}

// How README.md words a gap.
pub fn Break.gap_text(self) -> Text {
  last_seen = @before.map(row => "{cell(row.to, "(death)")} {time_text(row.minute)}") else "? ?"
  next_seen = @after.map(row => "{cell(row.from, "(birth)")} {time_text(row.minute)}") else "? ?"
  "a{@animal} after {last_seen} before {next_seen}"
}

// Where the gap began and ended, as far as each counts in that minute of it.
fn World.sides(self, gap: Break, minute: Int) -> List<Int> {
  var sides = List<Int>()
  is_one_place = gap.before?.to == gap.after?.from
  if gap.before is some(row) and row.to is some(place) {
    if is_one_place or not @is_transit(place) or minute - row.minute < week { sides.push(place) }
  }

  if gap.after is some(row) and row.from is some(place) {
    if not @is_transit(place) or row.minute - minute <= week { sides.push(place) }
  }

  sides
}

// The gaps that a trace has to report.
pub fn World.gaps(self, question: Question, widest: Int) -> Set<Text> {
  circles = @trace(question, widest)
  last = min(question.last, @end())
  var gaps = Set<Text>()
  for gap in @breaks() {
    for minute in times_between(question.first, last) {
      if gap.before is some(row) and minute < row.minute { continue }
      if gap.after is some(row) and minute >= row.minute { break }
      sides = @sides(gap, minute).filter(side => not question.excluded.has(side))
      is_traced = question.is_reached_by(minute, circles[widest].get(gap.animal))
      is_near_herd = question.is_herd and sides.has(question.subject)
      is_near_traced = widest > 0 and circles[widest - 1].any((other, since) => {
        question.is_reached_by(minute, since)
          and not question.stopped.has(other)
          and @place(other, minute) is some(place)
          and sides.has(place)
      })

      if is_traced or is_near_herd or is_near_traced { gaps.add(gap.gap_text()) }
    }
  }

  gaps
}

fn Question.is_reached_by(self, minute: Int, since: Int?) -> Bool {
  since is some(time) and if @is_forward { time <= minute } else { time >= minute }
}

// How `places` and `animals` count an animal.
pub data Count { animal: Int, circle: Int, place: Int, status: Text, since: Int? }

// An animal that was born after that minute isn't counted.
pub fn World.count(self, animal: Int, circle: Int, minute: Int) -> Count? {
  own = @rows.filter(row => row.animal == animal)
  latest = own.filter(row => row.minute <= minute).max_by(row => row.minute)
  next = own.filter(row => row.minute > minute).min_by(row => row.minute)
  place = try (latest?.to else latest?.from else next?.from)
  is_left_in_transit = @is_transit(place) and (next?.from != place or @is_overdue(latest, next))
  status = if latest is some(row) and row.to is none {
    "dead"
  } else if @place(animal, minute) == place and not is_left_in_transit {
    "present"
  } else {
    "unknown"
  }

  Count { animal, circle, place, status, since: latest?.minute }
}

pub fn World.end(self) -> Int {
  @rows.map(row => row.minute).max() else panic("a world has moves")
}

pub fn World.places_reply(self, name: Str, minute: Int, counts: [Count]) -> Text {
  var lines = List<(Int, Int, Text)>()
  for place in 0..premises_count {
    here = counts.filter(count => count.place == place)
    circle = here.map(count => count.circle).min() else continue
    totals = ["present", "dead", "unknown"].map(
      status => "{here.count(count => count.status == status)} {status}"
    )
    line = "place {name} p{place} circle {circle} {totals.join(" ")}\n"
    lines.push((circle, -here.count(count => count.status == "present"), line))
  }

  "places {name} {lines.size} premises {counts.size} animals at {time_text(minute)}\n"
    + lines.sorted().map(line => line.2).join("")
}

pub fn World.animals_reply(self, name: Str, place: Int, minute: Int, counts: [Count]) -> Text {
  here =
    counts.filter(count => count.place == place).sorted_by(count => (count.circle, count.animal))
  var lines = "animals {name} p{place} {here.size} animals at {time_text(minute)}\n"
  for Count { animal, circle, status, since, .. } in here {
    time = since.map(moved => time_text(moved)) else "?"
    lines.add("animal {name} a{animal} circle {circle} {status} since {time}\n")
  }

  lines
}
