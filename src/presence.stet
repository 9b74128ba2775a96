// When traced animals were on one premises, arranged so that a binary search finds who met them.
import ./history { Stay }
import ./minutes { Direction, Minute, Span }

// A traced animal's stay, and the part of it that the trace follows.
pub data Visit { stay: Stay, followed: Span }

pub data Meeting { visit: Visit, time: Minute }

// The visits start in order, and end in order too.
pub type Presence { direction: Direction, visits: List<Visit> }

pub fn Presence.new(direction: Direction, visits: [Visit]) -> Presence {
  var by_start = copy visits
  by_start.sort_with((a, b) => {
    direction.is_sooner(direction.start(a.followed), direction.start(b.followed))
  })

  // A visit that lies within another adds no minutes, so it's left out.
  var kept = List<Visit>()
  for visit in by_start {
    if kept.last() is some(last)
        and not ends_sooner(direction, last, direction.end(visit.followed)) {
      continue
    }

    kept.push(visit)
  }

  Presence { direction, visits: kept }
}

fn ends_sooner(direction: Direction, visit: Visit, minute: Minute) -> Bool {
  direction.is_sooner(direction.end(visit.followed), minute)
}

// The soonest minute of `span` in which a traced animal was there.
pub fn Presence.first_meeting(self, span: Span) -> Meeting? {
  at = @visits.partition_point(visit => ends_sooner(@direction, visit, @direction.start(span)))
  visit = try @visits.get(at)
  Meeting { visit, time: @direction.start(try visit.followed.overlap(span)) }
}
