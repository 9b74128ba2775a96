// The terms that the search's own claims use, and their lemmas.
part of search

// Whether the links reach the animal by that time.
spec fn reach(direction: Direction, links: Links, animal: AnimalId, time: Minute) -> Bool {
  links.get(animal) is some(link) and not direction.is_sooner(time, link.time)
}

// Whether one of the first `count` circles does.
spec fn reach_within(
  direction: Direction,
  circles: [Circle],
  count: Int,
  animal: AnimalId,
  time: Minute,
) -> Bool {
  any at in 0..circles.size {
    at < count and reach(direction, circles[at].links, animal, time)
  }
}

spec fn has_all_beginnings(records: Records, query: Query, links: Links) -> Bool {
  every link: Link {
    if begins(records, query, link) { reach(query.direction, links, link.animal, link.time) }
  }
}

spec fn has_all_followers(
  records: Records,
  query: Query,
  cuts: Set<Cut>,
  circles: [Circle],
  at: Int,
) -> Bool {
  previous = circles.get(at - 1) else return false
  every _, before in previous.links {
    every link: Link {
      if follows(records, query, cuts, before, link) {
        reach_within(query.direction, circles, at + 1, link.animal, link.time)
      }
    }
  }
}

spec fn all_begin(records: Records, query: Query, links: Links) -> Bool {
  every animal, link in links { link.animal == animal and begins(records, query, link) }
}

spec fn all_follow(
  records: Records,
  query: Query,
  cuts: Set<Cut>,
  previous: Links,
  links: Links,
) -> Bool {
  every animal, link in links {
    link.animal == animal
      and link.evidence is :met(_, source)
      and previous.get(source.animal) is some(before)
      and follows(records, query, cuts, before, link)
  }
}

// Whether the cut may change the circle that comes after `links`.
pub spec fn affects(records: Records, query: Query, cut: Cut, links: Links) -> Bool {
  match cut {
    :stop(animal) => links.has(animal)
    :exclusion(premises) => any stay: Stay {
      records.has(stay) and stay.premises == premises and reach_during(query, links, stay)
    }
  }
}

// Whether `cuts` has all of the search's, and no other that affects the links.
spec fn Search.is_spared(self, cuts: Set<Cut>, links: Links) -> Bool {
  (every cut in @cuts { cuts.has(cut) })
    and every cut in cuts { @cuts.has(cut) or not affects(@records, @query, cut, links) }
}

// Whether the links reach the stay's animal by some minute of the stay that's within the dates.
spec fn reach_during(query: Query, links: Links, stay: Stay) -> Bool {
  any minute: Minute {
    stay.span.has(minute)
      and query.window.has(minute)
      and reach(query.direction, links, stay.animal, minute)
  }
}

// Whether the animal is reached by that time, either already or by the new links.
spec fn Search.will_reach_by(self, links: Links, animal: AnimalId, time: Minute) -> Bool {
  @was_reached_by(animal, time) or reach(@query.direction, links, animal, time)
}

spec fn loses_nothing(direction: Direction, before: Links, after: Links) -> Bool {
  every animal, link in before { reach(direction, after, animal, link.time) }
}

spec fn has_minute(visits: [Visit], minute: Minute) -> Bool {
  any visit in visits { visit.followed.has(minute) }
}

spec fn is_visited(by_premises: Visits, premises: PremisesId, minute: Minute) -> Bool {
  by_premises.get(premises) is some(visits) and has_minute(visits, minute)
}

// Whether the trace follows the link's animal in that minute of the stay.
spec fn Search.has_to_follow(self, links: Links, stay: Stay, minute: Minute) -> Bool {
  link = links.get(stay.animal) else return false
  @records.has(stay)
    and not @cuts.has(:stop(stay.animal))
    and not @cuts.has(:exclusion(stay.premises))
    and stay.span.has(minute)
    and @query.window.has(minute)
    and not @query.direction.is_sooner(minute, link.time)
}

// Whether the visit is a stay on the premises by an animal of `links`, while the trace follows it.
spec fn Search.is_real_visit(self, links: Links, premises: PremisesId, visit: Visit) -> Bool {
  link = links.get(visit.stay.animal) else return false
  @records.has(visit.stay)
    and visit.stay.premises == premises
    and not @cuts.has(:stop(visit.stay.animal))
    and not @cuts.has(:exclusion(premises))
    and @query.direction.rest(@query.window, link.time) is some(period)
    and visit.stay.span.overlap(period) == visit.followed
}

spec fn Search.are_real_visits(self, links: Links, by_premises: Visits) -> Bool {
  every premises, visits in by_premises {
    every visit in visits { @is_real_visit(links, premises, visit) }
  }
}

proof fn reaches_link(search: Search, links: [Link], at: Int) {
  require is_chain(search.records, search.query, search.cuts, links) and 0 <= at < links.size
  require links.size <= search.circles.size or search.is_exhausted()
  claim reach_within(
    search.query.direction,
    search.circles,
    at + 1,
    links[at].animal,
    links[at].time,
  )

  if at == 0 { return }
  reaches_link(search, links, at - 1)
  prove every i in 0..search.circles.size {
    if i < at
        and reach(
          search.query.direction,
          search.circles[i].links,
          links[at - 1].animal,
          links[at - 1].time,
        ) {
      reach_within(search.query.direction, search.circles, at + 1, links[at].animal, links[at].time)
    }
  } by {
    prove follows(
      search.records,
      search.query,
      search.cuts,
      search.circles[i].links[links[at - 1].animal],
      links[at],
    )
  }
}

// A circle stays complete when later ones are added or removed, or more cuts are made.
proof fn keeps_followers(search: Search, cuts: Set<Cut>, circles: [Circle], at: Int) {
  require 1 <= at < search.circles.size and at < circles.size
  require every i in 0..=at { identical(circles[i], search.circles[i]) }
  require every cut in search.cuts { cuts.has(cut) }
  claim has_all_followers(search.records, search.query, cuts, circles, at)

  prove has_all_followers(search.records, search.query, search.cuts, search.circles, at)
  prove every animal: AnimalId, time: Minute {
    if reach_within(search.query.direction, search.circles, at + 1, animal, time) {
      reach_within(search.query.direction, circles, at + 1, animal, time)
    }
  }
}

// Cuts that don't affect the circle before leave a circle's links real.
proof fn keeps_links(search: Search, cuts: Set<Cut>, at: Int) {
  require 1 <= at < search.circles.size and search.is_spared(cuts, search.circles[at - 1].links)
  claim all_follow(
    search.records,
    search.query,
    cuts,
    search.circles[at - 1].links,
    search.circles[at].links,
  )
}

proof fn finds_what_can_be_reached(search: Search, count: Int, animal: AnimalId, time: Minute) {
  require count <= search.circles.size or search.is_exhausted()
  claim if can_reach(search.records, search.query, search.cuts, count, animal, time) {
    reach_within(search.query.direction, search.circles, count, animal, time)
  }

  prove every links: List<Link> {
    if is_chain(search.records, search.query, search.cuts, links)
        and links.size <= count
        and links[links.size - 1].animal == animal
        and not search.query.direction.is_sooner(time, links[links.size - 1].time) {
      reach_within(search.query.direction, search.circles, count, animal, time)
    }
  } by {
    reaches_link(search, links, links.size - 1)
  }
}

spec fn chain_to(circles: [Circle], at: Int, animal: AnimalId) -> [Link] {
  link = circles.get(at)?.links.get(animal) else return []
  if at > 0 and link.evidence is :met(_, source) {
    chain_to(circles, at - 1, source.animal) + [link]
  } else {
    [link]
  }
}

proof fn has_a_chain(search: Search, at: Int, animal: AnimalId) {
  require 0 <= at < search.circles.size and search.circles[at].links.has(animal)

  spec links = chain_to(search.circles, at, animal)
  claim is_chain(search.records, search.query, search.cuts, links)
  claim links.size == at + 1
    and links[at] == search.circles[at].links[animal]
    and links[at].animal == animal

  if at > 0 and search.circles[at].links[animal].evidence is :met(_, source) {
    has_a_chain(search, at - 1, source.animal)
  }
}

// Whatever the first `count` circles reach by some time, a chain of that many links does.
proof fn finds_only_what_can_be_reached(
  search: Search,
  count: Int,
  animal: AnimalId,
  time: Minute,
) {
  claim if reach_within(search.query.direction, search.circles, count, animal, time) {
    can_reach(search.records, search.query, search.cuts, count, animal, time)
  }

  prove every at in 0..search.circles.size {
    if at < count and reach(search.query.direction, search.circles[at].links, animal, time) {
      can_reach(search.records, search.query, search.cuts, count, animal, time)
    }
  } by {
    has_a_chain(search, at, animal)
  }
}
