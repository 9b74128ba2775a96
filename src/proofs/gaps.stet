// Which gaps each circle has, and why together they're the ones that bear on the trace.
part of search

spec fn is_herds_gap(records: Records, query: Query, gap: Gap) -> Bool {
  records.has_gap(gap) and query.subject is :herd(premises) and any minute: Minute {
    gap.may_be_at(records.transit, premises, minute) and query.window.has(minute)
  }
}

spec fn is_members_gap(records: Records, query: Query, links: Links, gap: Gap) -> Bool {
  records.has_gap(gap) and any minute: Minute {
    gap.has(minute)
      and query.window.has(minute)
      and reach(query.direction, links, gap.animal, minute)
  }
}

// Whether the gap's animal may have met one that's followed from `links`.
spec fn is_nearby_gap(
  records: Records,
  query: Query,
  cuts: Set<Cut>,
  links: Links,
  gap: Gap,
) -> Bool {
  records.has_gap(gap) and any stay: Stay, minute: Minute {
    query.window.has(minute)
      and stands_beside(records, cuts, stay, gap, minute)
      and reach(query.direction, links, stay.animal, minute)
  }
}

spec fn has_first_gaps(records: Records, query: Query, circle: Circle) -> Bool {
  opaque
  every gap: Gap {
    circle.gaps.has(gap)
      == (is_herds_gap(records, query, gap) or is_members_gap(records, query, circle.links, gap))
  }
}

spec fn has_later_gaps(
  records: Records,
  query: Query,
  cuts: Set<Cut>,
  previous: Links,
  circle: Circle,
) -> Bool {
  opaque
  every gap: Gap {
    circle.gaps.has(gap)
      == (is_nearby_gap(records, query, cuts, previous, gap)
        or is_members_gap(records, query, circle.links, gap))
  }
}

// Cuts that don't affect the circle before leave a circle's gaps right.
proof fn keeps_gaps(search: Search, cuts: Set<Cut>, at: Int) {
  require 1 <= at < search.circles.size and search.is_spared(cuts, search.circles[at - 1].links)
  claim has_later_gaps(
    search.records,
    search.query,
    cuts,
    search.circles[at - 1].links,
    search.circles[at],
  )

  previous = search.circles[at - 1].links
  prove every gap: Gap {
    is_nearby_gap(search.records, search.query, cuts, previous, gap)
      == is_nearby_gap(search.records, search.query, search.cuts, previous, gap)
  }
}

proof fn says_why_a_circle_has_a_gap(search: Search, at: Int, gap: Gap) {
  require 0 <= at < search.circles.size
  claim search.circles[at].gaps.has(gap)
    == (is_members_gap(search.records, search.query, search.circles[at].links, gap)
      or if at == 0 {
        is_herds_gap(search.records, search.query, gap)
      } else {
        is_nearby_gap(search.records, search.query, search.cuts, search.circles[at - 1].links, gap)
      })
}

proof fn finds_a_members_gap(search: Search, widest: Int, gap: Gap, minute: Minute) {
  require search.circles.size > widest or search.is_exhausted()
  require search.records.has_gap(gap) and gap.has(minute) and search.query.window.has(minute)
  require can_reach(search.records, search.query, search.cuts, widest + 1, gap.animal, minute)
  claim any circle in search.circles { circle.gaps.has(gap) }

  finds_what_can_be_reached(search, widest + 1, gap.animal, minute)
  prove every at in 0..search.circles.size {
    if reach(search.query.direction, search.circles[at].links, gap.animal, minute) {
      search.circles[at].gaps.has(gap)
    }
  } by {
    says_why_a_circle_has_a_gap(search, at, gap)
  }
}

proof fn finds_a_nearby_gap(search: Search, widest: Int, gap: Gap, stay: Stay, minute: Minute) {
  require search.circles.size > widest or search.is_exhausted()
  require search.records.has_gap(gap) and search.query.window.has(minute)
  require stands_beside(search.records, search.cuts, stay, gap, minute)
  require can_reach(search.records, search.query, search.cuts, widest, stay.animal, minute)
  claim any circle in search.circles { circle.gaps.has(gap) }

  finds_what_can_be_reached(search, widest, stay.animal, minute)
}
