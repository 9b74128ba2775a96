// Finds a trace's circles, one at a time. Circle 0 is the herd or the animal under investigation,
// and each later one has the animals that met one in the circle before.
//
// An animal is in a later circle again if that reaches it sooner, since it may have met others in
// the time that's gained. src/search_gaps.stet finds each circle's gaps.
part search_gaps, proofs/search, proofs/gaps

import tasks
import ./chains {
  Cut, Evidence, Link, Query, bears_on, begins, stands_beside, can_reach, follows, is_chain,
}
import ./history { Gap, Stay }
import ./minutes { Direction, Minute, Span }
import ./moves { AnimalId, PremisesId }
import ./presence { Presence, Visit }
import ./records { Records }
import ./room { OutOfRoom, Room, per_found, per_noted }
import ./yielding { Canceled, let_others_run }

pub type Links = Map<AnimalId, Link>

type Visits = Map<PremisesId, List<Visit>>

pub data Circle {
  links: Links,

  // Gaps that may hide a member of this circle, or hide whom a member met. They aren't kept, since
  // every circle that comes to a premises may find all of its gaps again.
  gaps: ProofOnly<List<Gap>>,
}

// A circle that's being found.
data Draft { links: Links = Map(), gaps: List<Gap> = [] }

pub type Search {
  pub readonly records: read Records,
  pub readonly query: Query,
  pub readonly circles: List<Circle> = [],
  pub readonly cuts: Set<Cut> = Set(),
  soonest: Map<AnimalId, Minute> = Map(),  // each animal's soonest time in any circle
  link_count: Size = 0,
}
  claim @link_count == @circles.sum(circle => circle.links.size)

  // Every link begins a chain, or follows a link in the circle before.
  claim if @circles.first() is some(first) { all_begin(@records, @query, first.links) }
  claim every at in 1..@circles.size {
    all_follow(@records, @query, @cuts, @circles[at - 1].links, @circles[at].links)
  }

  // Whatever could begin a chain, or follow a link, is matched by a link that's at least as soon.
  claim if @circles.first() is some(first) { has_all_beginnings(@records, @query, first.links) }
  claim every at in 1..@circles.size { has_all_followers(@records, @query, @cuts, @circles, at) }

  // Each circle has the gaps of its members, and those beside the herd or the circle before.
  claim if @circles.first() is some(first) { has_first_gaps(@records, @query, first) }
  claim every at in 1..@circles.size {
    has_later_gaps(@records, @query, @cuts, @circles[at - 1].links, @circles[at])
  }

  // `soonest` has the animals of the circles, and no time that they don't bear out.
  claim every animal, time in @soonest {
    reach_within(@query.direction, @circles, @circles.size, animal, time)
  }
  claim every circle in @circles {
    every animal, _ in circle.links { @soonest.has(animal) }
  }

pub fn Search.new(records: Records, query: Query) -> Search { Search { records, query } }

pub fn Search.has_reached(self, animal: AnimalId) -> Bool {
  claim result == any circle in @circles { circle.links.has(animal) }

  @soonest.has(animal)
}

// Whether wider circles would all be empty.
pub fn Search.is_exhausted(self) -> Bool { @circles.last() is some(last) and last.links.is_empty() }

pub fn Search.room_used(self) -> Int { @link_count * per_found + @cuts.size * per_noted }

// Adds the next circle and returns its gaps, some of which may be repeats. Other tasks get to run
// meanwhile. It takes room as it goes, since one circle may be too large for the connection.
pub fn Search.widen(edit self, free_room: Int) -> List<Gap> fails Canceled | OutOfRoom {
  claim @circles.size == old @circles.size + if succeeds { 1 } else { 0 }
  claim every at in 0..old @circles.size { identical(@circles[at], (old @circles)[at]) }
  claim if succeeds { result == @circles[old @circles.size].gaps }

  var left = Room { free: free_room }
  var draft = if @circles.last() is some(last) {
    @circle_after(last.links, edit left)
  } else {
    @first_circle(edit left)
  }

  draft.gaps.append(@gaps_of_members(draft.links, edit left))
  Draft { links, gaps } = take draft
  circle = Circle { links, gaps: proof_only(gaps) }
  prove if @circles.last() is some(last) {
    has_later_gaps(@records, @query, @cuts, last.links, circle)
  } else {
    has_first_gaps(@records, @query, circle)
  }

  note_times(edit @soonest, circle)
  @link_count += circle.links.size
  @circles.push(circle)
  prove every at in 1..(old @circles).size {
    has_all_followers(@records, @query, @cuts, @circles, at)
  } by {
    keeps_followers(old self, @cuts, @circles, at)
  }

  prove every animal, time in old @soonest {
    reach_within(@query.direction, @circles, @circles.size, animal, time)
  }

  prove if @circles.size > 1 {
    has_all_followers(@records, @query, @cuts, @circles, @circles.size - 1)
  }

  gaps
}

// The circles after the first that the cut affects are thrown away, and not just what lay behind
// it. Their animals may have other chains that were passed over, and widening again finds them.
pub fn Search.cut(edit self, cut: Cut) {
  claim every other: Cut { @cuts.has(other) == (other == cut or (old @cuts).has(other)) }
  claim @circles.size <= old @circles.size
  claim if not (old @cuts).has(cut) {
    every at in 0..@circles.size - 1 { not affects(@records, @query, cut, @circles[at].links) }
  }

  claim every at in 0..@circles.size { identical(@circles[at], (old @circles)[at]) }

  if not @cuts.add(cut) { return }
  prove every at in 1..@circles.size {
    if not affects(@records, @query, cut, @circles[at - 1].links) {
      has_later_gaps(@records, @query, @cuts, @circles[at - 1].links, @circles[at])
        and all_follow(@records, @query, @cuts, @circles[at - 1].links, @circles[at].links)
    }
  } by {
    keeps_gaps(old self, @cuts, at)
    keeps_links(old self, @cuts, at)
  }

  first =
    @circles.find_where(circle => is_affected(@records, @query, cut, circle.links)) else return
  if first + 1 == @circles.size { return }

  @circles.truncate(first + 1)
  prove every at in 1..@circles.size {
    has_all_followers(@records, @query, @cuts, @circles, at)
  } by {
    keeps_followers(old self, @cuts, @circles, at)
  }

  @link_count = @circles.sum(circle => circle.links.size)
  @soonest = Map()  // `clear` would keep memory that's no longer counted.
  for at, circle in @circles {
    invariant every other, time in @soonest {
      reach_within(@query.direction, @circles, @circles.size, other, time)
    }

    invariant every i in 0..at {
      every other, _ in @circles[i].links { @soonest.has(other) }
    }

    note_times(edit @soonest, circle)
  }
}

fn is_affected(records: Records, query: Query, cut: Cut, links: Links) -> Bool {
  claim result == affects(records, query, cut, links)

  match cut {
    :stop(animal) => links.has(animal)
    :exclusion(premises) => {
      _ = tasks.yield_now()  // A cut that's half made can't be given up, even in a shutdown.

      // Either the circle or the premises may have millions, so this goes through the smaller.
      stays = records.stays_at(premises)
      if stays.size <= links.size {
        return stays.any(stay => is_reached_during(query, links, stay))
      }

      links.any((animal, _) => {
        records.history(animal).stays
          .any(stay => stay.premises == premises and is_reached_during(query, links, stay))
      })
    }
  }
}

fn is_reached_during(query: Query, links: Links, stay: Stay) -> Bool {
  claim result == reach_during(query, links, stay)

  link = links.get(stay.animal) else return false
  period = query.direction.rest(query.window, link.time) else return false
  shared = stay.span.overlap(period) else return false
  prove stay.span.has(shared.first) and reach(query.direction, links, stay.animal, shared.first)
  true
}

fn note_times(edit soonest: Map<AnimalId, Minute>, circle: Circle) {
  claim every animal: AnimalId {
    soonest.get(animal)
      == if circle.links.get(animal) is some(link) { link.time } else { (old soonest).get(animal) }
  }

  for animal, link in circle.links { soonest[animal] = link.time }
}

fn Search.first_circle(self, edit left: Room) -> Draft fails OutOfRoom {
  claim if succeeds { all_begin(@records, @query, result.links) }
  claim if succeeds { has_all_beginnings(@records, @query, result.links) }
  claim if succeeds {
    every gap: Gap { result.gaps.has(gap) == is_herds_gap(@records, @query, gap) }
  }

  var circle = Draft {}
  match @query.subject {
    :animal(animal) => {
      offer(edit circle.links, edit left, @query.direction, Link {
        animal,
        time: @query.direction.start(@query.window),
        evidence: :named,
      })
    }
    :herd(premises) => {
      stays = @records.stays_at(premises)
      for at, stay in stays {
        invariant all_begin(@records, @query, circle.links)
        invariant every i in 0..at {
          if stays[i].span.overlap(@query.window) is some(shared) {
            reach(@query.direction, circle.links, stays[i].animal, @query.direction.start(shared))
          }
        }

        time = @query.direction.start(stay.span.overlap(@query.window) else continue)
        offer(edit circle.links, edit left, @query.direction, Link {
          animal: stay.animal,
          time,
          evidence: :in_herd(stay),
        })
      }

      circle.gaps = @gaps_of_herd(premises, edit left)
    }
  }

  circle
}

// Each premises is gone through once for a whole circle, so a large herd isn't compared pair by
// pair.
fn Search.circle_after(self, previous: Links, edit left: Room) -> Draft fails Canceled | OutOfRoom {
  proved require every animal, link in previous { link.animal == animal }
  claim if succeeds { all_follow(@records, @query, @cuts, previous, result.links) }

  claim if succeeds {
    every _, before in previous {
      every link: Link {
        if follows(@records, @query, @cuts, before, link) {
          @will_reach_by(result.links, link.animal, link.time)
        }
      }
    }
  }

  claim if succeeds {
    every gap: Gap {
      result.gaps.has(gap) == is_nearby_gap(@records, @query, @cuts, previous, gap)
    }
  }

  var circle = Draft {}
  by_premises = @visits_by_premises(previous, edit left)
  for premises, visits in by_premises {
    invariant all_follow(@records, @query, @cuts, previous, circle.links)
    invariant every stay: Stay, minute: Minute {
      if @records.has(stay)
          and stay.span.has(minute)
          and not _rest.has(stay.premises)
          and is_visited(by_premises, stay.premises, minute) {
        @will_reach_by(circle.links, stay.animal, minute)
      }
    }

    invariant every gap in circle.gaps { is_nearby_gap(@records, @query, @cuts, previous, gap) }
    invariant every gap: Gap, side: PremisesId, minute: Minute {
      if @records.has_gap(gap)
          and gap.may_be_at(@records.transit, side, minute)
          and not _rest.has(side)
          and is_visited(by_premises, side, minute) {
        circle.gaps.has(gap)
      }
    }

    let_others_run()
    presence = Presence(@query.direction, visits)
    prove every minute: Minute {
      if is_visited(by_premises, premises, minute) { has_minute(presence.visits, minute) }
    }

    @add_meetings(edit circle.links, edit left, previous, premises, presence)
    @add_nearby_gaps(edit circle.gaps, edit left, proof_only(previous), premises, presence)
  }

  circle
}

// Links each animal that met one of `previous` on the premises, unless it was reached as soon
// before.
fn Search.add_meetings(
  self,
  edit links: Links,
  edit left: Room,
  previous: Links,
  premises: PremisesId,
  presence: Presence,
) {
  proved require every animal, link in previous { link.animal == animal }
  proved require presence.direction == @query.direction
  proved require every visit in presence.visits { @is_real_visit(previous, premises, visit) }
  proved require all_follow(@records, @query, @cuts, previous, links)
  claim all_follow(@records, @query, @cuts, previous, links)
  claim loses_nothing(@query.direction, old links, links)
  claim every stay: Stay, minute: Minute {
    if succeeds
        and @records.has(stay)
        and stay.premises == premises
        and stay.span.has(minute)
        and has_minute(presence.visits, minute) {
      @will_reach_by(links, stay.animal, minute)
    }
  }

  stays = @records.stays_at(premises)
  for at, stay in stays {
    invariant all_follow(@records, @query, @cuts, previous, links)
    invariant loses_nothing(@query.direction, old links, links)
    invariant every i in 0..at {
      every minute: Minute {
        if stays[i].span.has(minute) and has_minute(presence.visits, minute) {
          @will_reach_by(links, stays[i].animal, minute)
        }
      }
    }

    meeting = presence.first_meeting(stay.span) else continue
    if @was_reached_by(stay.animal, meeting.time) { continue }
    evidence: Evidence = :met(stay, meeting.visit.stay)
    offer(edit links, edit left, @query.direction, Link {
      animal: stay.animal,
      time: meeting.time,
      evidence,
    })
  }
}

fn Search.was_reached_by(self, animal: AnimalId, time: Minute) -> Bool {
  @soonest.get(animal) is some(known) and not @query.direction.is_sooner(time, known)
}

fn Search.visits_by_premises(self, links: Links, edit left: Room) -> Visits
    fails Canceled | OutOfRoom {
  claim if succeeds { @are_real_visits(links, result) }
  claim if succeeds {
    every stay: Stay, minute: Minute {
      if @has_to_follow(links, stay, minute) { is_visited(result, stay.premises, minute) }
    }
  }

  var visits = Visits()
  for animal, link in links {
    invariant @are_real_visits(links, visits)
    invariant every stay: Stay, minute: Minute {
      if @has_to_follow(links, stay, minute) and not _rest.has(stay.animal) {
        is_visited(visits, stay.premises, minute)
      }
    }

    let_others_run()
    if @cuts.has(:stop(animal)) { continue }
    period = @query.direction.rest(@query.window, link.time) else continue
    stays = @records.history(animal).stays
    spec earlier = visits
    for at, stay in stays {
      invariant @are_real_visits(links, visits)
      invariant every premises: PremisesId, minute: Minute {
        if is_visited(earlier, premises, minute) { is_visited(visits, premises, minute) }
      }

      invariant every i in 0..at {
        every minute: Minute {
          if stays[i].span.has(minute)
              and period.has(minute)
              and not @cuts.has(:exclusion(stays[i].premises)) {
            is_visited(visits, stays[i].premises, minute)
          }
        }
      }

      followed = stay.span.overlap(period) else continue
      if @cuts.has(:exclusion(stay.premises)) { continue }
      left.take_one()
      add_visit(edit visits, Visit { stay, followed })
    }
  }

  visits
}

fn add_visit(edit by_premises: Visits, visit: Visit) {
  claim every premises: PremisesId, minute: Minute {
    is_visited(by_premises, premises, minute)
      == (is_visited(old by_premises, premises, minute)
        or (premises == visit.stay.premises and visit.followed.has(minute)))
  }

  by_premises.get_or_insert(visit.stay.premises, []).push(visit)
}

// Keeps the link, unless the circle reaches its animal as soon already.
fn offer(edit links: Links, edit left: Room, direction: Direction, link: Link) {
  if links.get(link.animal) is some(held) {
    if not direction.is_sooner(link.time, held.time) { return }
  } else {
    left.take_one()
  }

  links[link.animal] = link
}

// The links that lead from the subject to an animal in the given circle, one from each circle.
pub fn Search.chain(self, circle: Size, animal: AnimalId) -> List<Link> {
  require circle < @circles.size and @circles[circle].links.has(animal)

  // **Real chains.** It runs from the subject to the animal, and not through one that was stopped.
  claim is_chain(@records, @query, @cuts, result)
  claim result.size == circle + 1 and result[circle] == @circles[circle].links[animal]
  claim result[circle].animal == animal

  var links = List.filled(circle + 1, @circles[circle].links[animal])
  for at in reverse 0..circle {
    invariant @circles[at].links.get(links[at].animal) == links[at]
    invariant every i in at + 1..links.size {
      follows(@records, @query, @cuts, links[i - 1], links[i])
    }

    :met(_, source) = links[at + 1].evidence else panic("only circle 0 has links without a source")
    links[at] = @circles[at].links[source.animal]
  }

  links
}

// **Nobody is missed.** Take any chain that avoids the cuts. Once the search has as many
// circles as that has links, or has run out of animals, it has reached the chain's last animal.
pub proof fn reaches_the_end_of_every_chain(search: Search, links: [Link]) {
  require is_chain(search.records, search.query, search.cuts, links)
  require links.size <= search.circles.size or search.is_exhausted()
  claim search.has_reached(links[links.size - 1].animal)

  reaches_link(search, links, links.size - 1)
}

// An animal is in one of the first `count` circles just if a chain of that many links leads to it.
pub proof fn members_match_chains(search: Search, count: Int, animal: AnimalId) {
  require count <= search.circles.size or search.is_exhausted()
  claim can_reach(
    search.records,
    search.query,
    search.cuts,
    count,
    animal,
    search.query.direction.end(search.query.window),
  ) == any at in 0..search.circles.size { at < count and search.circles[at].links.has(animal) }

  end = search.query.direction.end(search.query.window)
  finds_what_can_be_reached(search, count, animal, end)
  finds_only_what_can_be_reached(search, count, animal, end)
}

// A cut through a chain affects one of the circles before the chain's last link.
pub proof fn a_cut_link_affects_a_circle(search: Search, links: List<Link>, at: Int, cut: Cut) {
  require is_chain(search.records, search.query, search.cuts, links)
  require 1 <= at < links.size and at <= search.circles.size
  claim if cut == :stop(links[at - 1].animal)
      or (links[at].evidence is :met(own, _) and cut == :exclusion(own.premises)) {
    any i in 0..at {
      affects(search.records, search.query, cut, search.circles[i].links)
    }
  }

  time = links[at].time
  chains.a_chain_reaches_its_links(
    search.records,
    search.query,
    search.cuts,
    links,
    at - 1,
    at,
    time,
  )
  finds_what_can_be_reached(search, at, links[at - 1].animal, time)
}
