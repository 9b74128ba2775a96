// Finds a trace's circles, one at a time. Circle 0 is the herd or the animal under investigation,
// and each later one has the animals that met one in the circle before.
//
// An animal is in a later circle again if that reaches it sooner, since it may have met others in
// the time that's gained.
import tasks
import ./chains { Evidence, Link, Query, begins, follows, is_chain }
import ./history { Gap }
import ./minutes { Direction, Minute }
import ./moves { AnimalId, PremisesId }
import ./presence { Presence, Visit }
import ./records { Records }

pub type Links = Map<AnimalId, Link>

type Visits = Map<PremisesId, List<Visit>>

pub data Circle {
  links: Links = Map(),

  // Gaps that may hide a member of this circle, or hide whom a member met. Some may be repeats.
  gaps: List<Gap> = [],
}

pub type Search {
  pub readonly records: read Records,
  pub readonly query: Query,
  pub readonly circles: List<Circle> = [],
  pub readonly stopped: Set<AnimalId> = Set(),  // No chain goes on from these.
  soonest: Map<AnimalId, Minute> = Map(),       // each animal's soonest time in any circle
}
  // Every link begins a chain, or follows a link in the circle before.
  claim if @circles.first() is some(first) { all_begin(@records, @query, first.links) }
  claim every at in 1..@circles.size {
    all_follow(@records, @query, @stopped, @circles[at - 1].links, @circles[at].links)
  }

spec fn all_begin(records: Records, query: Query, links: Links) -> Bool {
  every animal, link in links { link.animal == animal and begins(records, query, link) }
}

spec fn all_follow(
  records: Records,
  query: Query,
  stopped: Set<AnimalId>,
  previous: Links,
  links: Links,
) -> Bool {
  every animal, link in links {
    link.animal == animal
      and link.evidence is :met(_, source)
      and previous.get(source.animal) is some(before)
      and follows(records, query, stopped, before, link)
  }
}

pub data Canceled {}

pub fn Search.new(records: Records, query: Query) -> Search { Search { records, query } }

pub fn Search.has_reached(self, animal: AnimalId) -> Bool { @soonest.has(animal) }

// Whether wider circles would all be empty.
pub fn Search.is_exhausted(self) -> Bool { @circles.last() is some(last) and last.links.is_empty() }

// Adds the next circle. Other tasks get to run meanwhile.
pub fn Search.widen(edit self) fails Canceled {
  var circle = if @circles.last() is some(last) {
    @circle_after(last.links)
  } else {
    @first_circle()
  }

  circle.gaps.append(@gaps_of_members(circle))
  note_times(edit @soonest, circle)
  @circles.push(circle)
}

// The circles after the animal's first are thrown away, and not just what lay behind it. Those that
// it reached may have other chains that were passed over, and widening again finds them.
pub fn Search.stop_at(edit self, animal: AnimalId) {
  if not @stopped.add(animal) { return }
  first = @circles.find_where(circle => circle.links.has(animal)) else return
  if first + 1 == @circles.size { return }

  @circles.truncate(first + 1)
  @soonest.clear()
  for circle in @circles { note_times(edit @soonest, circle) }
}

fn note_times(edit soonest: Map<AnimalId, Minute>, circle: Circle) {
  for animal, link in circle.links { soonest[animal] = link.time }
}

fn Search.first_circle(self) -> Circle {
  claim all_begin(@records, @query, result.links)

  var circle = Circle {}
  match @query.subject {
    :animal(animal) => {
      offer(edit circle.links, @query.direction, Link {
        animal,
        time: @query.direction.start(@query.window),
        evidence: :named,
      })
    }
    :herd(premises) => {
      for stay in @records.stays_at(premises) {
        invariant all_begin(@records, @query, circle.links)

        time = @query.direction.start(stay.span.overlap(@query.window) else continue)
        offer(edit circle.links, @query.direction, Link {
          animal: stay.animal,
          time,
          evidence: :in_herd(stay),
        })
      }

      circle.gaps =
        @records.gaps_at(premises).filter(gap => gap.span().overlap(@query.window) is not none)
    }
  }

  circle
}

// Each premises is gone through once for a whole circle, so a large herd isn't compared pair by
// pair.
fn Search.circle_after(self, previous: Links) -> Circle fails Canceled {
  proved require every animal, link in previous { link.animal == animal }
  claim if succeeds {
    all_follow(@records, @query, @stopped, previous, result.links)
  }

  var circle = Circle {}
  for premises, visits in @visits_by_premises(previous) {
    invariant all_follow(@records, @query, @stopped, previous, circle.links)

    let_others_run()
    presence = Presence(@query.direction, visits)
    for stay in @records.stays_at(premises) {
      invariant all_follow(@records, @query, @stopped, previous, circle.links)

      meeting = presence.first_meeting(stay.span) else continue
      if @soonest.get(stay.animal) is some(known)
          and not @query.direction.is_sooner(meeting.time, known) {
        continue
      }

      prove @is_followed(previous, premises, meeting.visit)
      evidence: Evidence = :met(stay, meeting.visit.stay)
      offer(edit circle.links, @query.direction, Link {
        animal: stay.animal,
        time: meeting.time,
        evidence,
      })
    }

    for gap in @records.gaps_at(premises) {
      if presence.first_meeting(gap.span()) is not none { circle.gaps.push(gap) }
    }
  }

  circle
}

// Whether the visit is a stay on the premises by an animal of `links`, while the trace follows it.
spec fn Search.is_followed(self, links: Links, premises: PremisesId, visit: Visit) -> Bool {
  link = links.get(visit.stay.animal) else return false
  @records.has(visit.stay)
    and visit.stay.premises == premises
    and not @stopped.has(visit.stay.animal)
    and @query.direction.rest(@query.window, link.time) is some(period)
    and visit.stay.span.overlap(period) == visit.followed
}

spec fn Search.are_followed(self, links: Links, by_premises: Visits) -> Bool {
  every premises, visits in by_premises {
    every visit in visits { @is_followed(links, premises, visit) }
  }
}

fn Search.visits_by_premises(self, links: Links) -> Visits fails Canceled {
  claim if succeeds { @are_followed(links, result) }

  var visits = Visits()
  for animal, link in links {
    invariant @are_followed(links, visits)

    let_others_run()
    if @stopped.has(animal) { continue }
    period = @query.direction.rest(@query.window, link.time) else continue
    for stay in @records.history(animal).stays {
      invariant @are_followed(links, visits)

      followed = stay.span.overlap(period) else continue
      visits.get_or_insert(stay.premises, []).push(Visit { stay, followed })
    }
  }

  visits
}

fn Search.gaps_of_members(self, circle: Circle) -> List<Gap> fails Canceled {
  var gaps = List<Gap>()
  for animal, link in circle.links {
    let_others_run()
    period = @query.direction.rest(@query.window, link.time) else continue
    for gap in @records.history(animal).gaps {
      if gap.span().overlap(period) is not none { gaps.push(gap) }
    }
  }

  gaps
}

// Keeps the link, unless the circle reaches its animal as soon already.
fn offer(edit links: Links, direction: Direction, link: Link) {
  if links.get(link.animal) is some(held) and not direction.is_sooner(link.time, held.time) {
    return
  }

  links[link.animal] = link
}

fn let_others_run() fails Canceled {
  if not tasks.yield_now() { fail Canceled {} }
}

// The links that lead from the subject to an animal in the given circle, one from each circle.
pub fn Search.chain(self, circle: Size, animal: AnimalId) -> List<Link> {
  require circle < @circles.size and @circles[circle].links.has(animal)

  // **Real chains.** It runs from the subject to the animal, and not through one that was stopped.
  claim is_chain(@records, @query, @stopped, result)
  claim result.size == circle + 1 and result[circle] == @circles[circle].links[animal]
  claim result[circle].animal == animal

  var links = List.filled(circle + 1, @circles[circle].links[animal])
  for at in reverse 0..circle {
    invariant links.size == circle + 1 and links[circle] == @circles[circle].links[animal]
    invariant @circles[at].links.get(links[at].animal) == links[at]
    invariant every i in at + 1..links.size {
      follows(@records, @query, @stopped, links[i - 1], links[i])
    }

    :met(_, source) = links[at + 1].evidence else panic("only circle 0 has links without a source")
    links[at] = @circles[at].links[source.animal]
  }

  links
}
