// When traced animals were on one premises, arranged so that a binary search finds who met them.
import ./history { Stay }
import ./minutes { Direction, Minute, Span }

// A traced animal's stay, and the part of it that the trace follows.
pub data Visit { stay: Stay, followed: Span }

pub data Meeting { visit: Visit, time: Minute }

pub type Presence { pub readonly direction: Direction, pub readonly visits: List<Visit> }
  claim are_in_order(@direction, @visits)

// Whether the visits start in order, and end in order too.
spec fn are_in_order(direction: Direction, visits: [Visit]) -> Bool {
  every j in 0..visits.size {
    every i in 0..j {
      not starts_sooner(direction, visits[j], visits[i])
        and ends_sooner(direction, visits[i], direction.end(visits[j].followed))
    }
  }
}

pub spec fn has_visit_throughout(visits: [Visit], span: Span) -> Bool {
  any visit in visits {
    visit.followed.first <= span.first and span.last <= visit.followed.last
  }
}

pub fn Presence.new(direction: Direction, visits: [Visit]) -> Presence {
  claim result.direction == direction
  claim every visit in result.visits { visits.has(visit) }
  claim every visit in visits { has_visit_throughout(result.visits, visit.followed) }

  var by_start = copy visits
  by_start.sort_with((a, b) => starts_sooner(direction, a, b))

  // A visit that lies within another adds no minutes, so it's left out.
  var kept = List<Visit>()
  for at, visit in by_start {
    invariant every each in kept { by_start[..at].has(each) }
    invariant every i in 0..at { has_visit_throughout(kept, by_start[i].followed) }

    if kept.last() is some(last)
        and not ends_sooner(direction, last, direction.end(visit.followed)) {
      continue
    }

    kept.push(visit)
  }

  Presence { direction, visits: kept }
}

fn starts_sooner(direction: Direction, a: Visit, b: Visit) -> Bool {
  direction.is_sooner(direction.start(a.followed), direction.start(b.followed))
}

fn ends_sooner(direction: Direction, visit: Visit, minute: Minute) -> Bool {
  direction.is_sooner(direction.end(visit.followed), minute)
}

// The soonest minute of `span` in which a traced animal was there.
pub fn Presence.first_meeting(self, span: Span) -> Meeting? {
  claim if result is some(meeting) {
    @visits.has(meeting.visit)
      and meeting.visit.followed.has(meeting.time)
      and span.has(meeting.time)
  }

  claim every minute: Minute {
    if span.has(minute) and any visit in @visits { visit.followed.has(minute) } {
      result is some(meeting) and not @direction.is_sooner(minute, meeting.time)
    }
  }

  at = @visits.partition_point(visit => ends_sooner(@direction, visit, @direction.start(span)))
  visit = try @visits.get(at)
  Meeting { visit, time: @direction.start(try visit.followed.overlap(span)) }
}
