// A slow, plain tracer, and small random worlds to try it in. It works from the raw moves, a minute
// at a time, and calls none of the server's code.
import random

pub const animal_count = 10
pub const premises_count = 7
pub const last_minute = 59

pub data Row { animal: Int, minute: Int, from: Int?, to: Int? }

// The animals are called a0, a1 and so on, and the premises p0, p1 and so on.
pub data World { rows: List<Row> }

pub data Question {
  is_forward: Bool,
  is_herd: Bool,
  subject: Int,
  first: Int,
  last: Int,
  stopped: Set<Int> = Set(),
}

// Stays are short and often begin or end together. Some moves are missing, some are listed twice,
// and some animals die.
pub fn random_world(edit rng: random.Rng) -> World {
  var rows = List<Row>()
  for animal in 0..animal_count {
    var minute = rng.below(20), place: Int? = none
    while minute <= last_minute {
      from: Int? = if rng.below(8) == 0 { rng.below(premises_count) } else { place }
      to: Int? = if from is some(here) {
        if rng.below(12) == 0 {
          none
        } else {
          (here + 1 + rng.below(premises_count - 1)) % premises_count
        }
      } else {
        rng.below(premises_count)
      }

      rows.grow_by(if rng.below(10) == 0 { 2 } else { 1 }, Row { animal, minute, from, to })
      if to is none and rng.below(4) > 0 { break }
      place = to
      minute += 2 + rng.below(16)
    }
  }

  rng.shuffle(edit rows)
  World { rows }
}

pub fn World.random_question(self, edit rng: random.Rng) -> Question {
  row = @rows[rng.below(@rows.size)]
  is_herd = rng.below(2) == 0
  subject = if is_herd { row.to else row.from else panic("a move has an end") } else { row.animal }
  first = rng.below(row.minute + 1)
  last = row.minute + rng.below(last_minute + 1 - row.minute)
  Question { is_forward: rng.below(2) == 0, is_herd, subject, first, last }
}

pub fn time_text(minute: Int) -> Text { "1970-01-01T00:{minute.zero_pad(2)}" }

pub fn World.csv(self) -> Text {
  lines =
    @rows.map(row => "a{row.animal},{time_text(row.minute)},{cell(row.from)},{cell(row.to)}\n")
  "animal,time,from,to\n{lines.join("")}"
}

fn cell(place: Int?, if_blank: Str = "") -> Text {
  if place is some(number) { "p{number}" } else { if_blank }
}

// Where the records show the animal to have been.
pub fn World.place(self, animal: Int, minute: Int) -> Int? {
  if @rows.all(row => row.minute < minute) { return none }
  own = @rows.filter(row => row.animal == animal).sorted_by(row => row.minute)
  latest = own.last_where(row => row.minute <= minute)
  next = own.first_where(row => row.minute > minute)
  if next is some(leaving) and leaving.minute == minute + 1 and leaving.from is not none {
    return leaving.from
  }

  arrival = try latest
  if arrival.minute == minute or next is none or next?.from == arrival.to {
    arrival.to
  } else {
    none
  }
}

// For each circle up to `widest`, the soonest minute at which it or a narrower one reaches each
// animal.
pub fn World.trace(self, question: Question, widest: Int) -> List<Map<Int, Int>> {
  var times = List.filled_by(question.last - question.first + 1, i => question.first + i)
  if not question.is_forward { times.reverse() }
  places = times.map(minute => List.filled_by(animal_count, animal => @place(animal, minute)))

  var circles = List<Map<Int, Int>>()
  for circle in 0..=widest {
    var reached = Map<Int, Int>(), followed = Set<Int>()
    for at, minute in times {
      if circle > 0 {
        for animal, since in circles[circle - 1] {
          if since == minute and not question.stopped.has(animal) { followed.add(animal) }
        }
      }

      for animal, place in places[at] {
        is_subject = if question.is_herd {
          place == question.subject
        } else {
          animal == question.subject
        }

        has_met = place is not none and followed.any(other => places[at][other] == place)
        if (is_subject or has_met) and not reached.has(animal) { reached[animal] = minute }
      }
    }

    circles.push(reached)
  }

  circles
}

// Each move that doesn't start where its animal was last seen, after the move that it was seen in.
pub fn World.breaks(self) -> List<(Row?, Row)> {
  var breaks = List<(Row?, Row)>()
  for row in @rows {
    before = @rows
      .filter(other => other.animal == row.animal and other.minute < row.minute)
      .max_by(other => other.minute)
    is_first_birth = before is none and row.from is none
    if is_first_birth or (row.from is not none and row.from == before?.to) { continue }
    breaks.push_unique((before, row))
  }

  breaks
}

// How README.md words a gap.
pub fn gap_text(before: Row?, row: Row) -> Text {
  last_seen = if before is some(seen) {
    "{cell(seen.to, "(death)")} {time_text(seen.minute)}"
  } else {
    "? ?"
  }

  "a{row.animal} after {last_seen} before {cell(row.from, "(birth)")} {time_text(row.minute)}"
}

// The gaps that a trace has to report.
pub fn World.gaps(self, question: Question, widest: Int) -> Set<Text> {
  circles = @trace(question, widest)
  var gaps = Set<Text>()
  for (before, row) in @breaks() {
    sides = [before?.to, row.from].filter_map(side => side)
    for minute in max(question.first, before?.minute else 0)..min(question.last + 1, row.minute) {
      is_traced = question.is_reached_by(minute, circles[widest].get(row.animal))
      is_near_herd = question.is_herd and sides.has(question.subject)
      is_near_traced = widest > 0 and circles[widest - 1].any((other, since) => {
        question.is_reached_by(minute, since)
          and not question.stopped.has(other)
          and @place(other, minute) is some(place)
          and sides.has(place)
      })

      if is_traced or is_near_herd or is_near_traced { gaps.add(gap_text(before, row)) }
    }
  }

  gaps
}

fn Question.is_reached_by(self, minute: Int, since: Int?) -> Bool {
  since is some(time) and if @is_forward { time <= minute } else { time >= minute }
}
