import ./moves { AnimalId, PremisesId }

type Small = Int where 0 <= it <= 12

fn span(a: Minute, b: Minute) -> Span { Span { first: min(a, b), last: max(a, b) } }

fn visit(followed: Span) -> Visit {
  Visit { stay: Stay { animal: AnimalId(0), premises: PremisesId(0), span: followed }, followed }
}

test "a short visit inside a long one doesn't hide it" {
  presence =
    Presence(each(Direction.all), [visit(span(1, 9)), visit(span(2, 3)), visit(span(7, 8))])
  expect presence.first_meeting(span(5, 5)) == Meeting { visit: visit(span(1, 9)), time: 5 }
  expect presence.first_meeting(span(10, 11)) is none
}

test "finds what a look at every minute finds" (
  direction: Direction,
  ends: List<(Small, Small)>,
  a: Small,
  b: Small,
) {
  visits = ends.map(((x, y)) => visit(span(x, y)))
  var shared = List<Minute>()
  for minute in min(a, b)..=max(a, b) {
    if visits.any(each => each.followed.first <= minute <= each.followed.last) {
      shared.push(minute)
    }
  }

  meeting = Presence(direction, visits).first_meeting(span(a, b))
  expect meeting?.time == if direction is :forward { shared.min() } else { shared.max() }
  if meeting is some(found) {
    expect visits.has(found.visit)
      and found.visit.followed.first <= found.time <= found.visit.followed.last
  }
}
