// Times, to the minute. They have no time zone: all records and requests use the same clock.
import time

const minutes_per_day = 24 * 60

// Counted from the start of 1970.
pub type Minute = Int

// A run of minutes, which includes both of its ends.
pub data Span { first: Minute, last: Minute } where first <= last

pub spec fn Span.has(self, minute: Minute) -> Bool { @first <= minute <= @last }

pub fn Span.overlap(self, other: Span) -> Span? {
  first = max(@first, other.first)
  last = min(@last, other.last)
  if first <= last { Span { first, last } } else { none }
}

// Which way a trace runs through time. "Sooner", "start" and "end" are all meant in that direction,
// so going backward, a span starts at its last minute.
pub type Direction = forward | backward

pub fn Direction.is_sooner(self, a: Minute, b: Minute) -> Bool {
  if self is :forward { a < b } else { a > b }
}

pub fn Direction.start(self, span: Span) -> Minute {
  if self is :forward { span.first } else { span.last }
}

pub fn Direction.end(self, span: Span) -> Minute {
  if self is :forward { span.last } else { span.first }
}

// The part of `span` that's left once `minute` has been reached.
pub fn Direction.rest(self, span: Span, minute: Minute) -> Span? {
  first = if self is :forward { max(span.first, minute) } else { span.first }
  last = if self is :forward { span.last } else { min(span.last, minute) }
  if first <= last { Span { first, last } } else { none }
}

// Reads a time such as 2026-03-02T09:30.
pub fn parse(text: Str) -> Minute? {
  (day, clock) = text.cut('T')
  clock_text = try clock
  if clock_text.size != "09:30".size { return none }
  time_of_day = try time.TimeOfDay.parse(clock_text)
  midnight = try start_of_day(day)
  midnight + time_of_day.hour * 60 + time_of_day.minute
}

// Reads a time, or a date such as 2026-03-02, which stands for the whole day.
pub fn parse_day_or_minute(text: Str) -> Span? {
  if parse(text) is some(minute) { return Span { first: minute, last: minute } }
  first = try start_of_day(text)
  Span { first, last: first + minutes_per_day - 1 }
}

fn start_of_day(text: Str) -> Minute? {
  date = try time.Date.parse(text)

  // The minute before a move has to be printable too, so the calendar's first year is left out.
  if date.year == 0 { return none }
  date.day_number() * minutes_per_day
}

pub fn text(minute: Minute) -> Text {
  date = time.Date.from_day_number(minute.floor_div(minutes_per_day))
  of_day = minute.floor_mod(minutes_per_day)
  "{date}T{(of_day / 60).zero_pad(2)}:{(of_day % 60).zero_pad(2)}"
}

expect parse("1970-01-02T01:01") == 1501
expect parse_day_or_minute("1970-01-02") == Span { first: 1440, last: 2879 }

test "a time is printed as it was written" {
  written = each("0001-01-01T00:00", "1969-12-31T23:59", "2028-02-29T09:05", "9999-12-31T23:59")
  expect parse(written).map(minute => text(minute)) == written
}

test "anything else isn't a time" {
  day = each("", "0000-01-01", "2026-02-29", "2026-3-2")
  expect parse("{day}T09:30") is none
  clock = each("", "T", "T24:00", "T09:60", "T9:30", "T09:30:00", " 09:30")
  expect parse("2026-03-02{clock}") is none
}
