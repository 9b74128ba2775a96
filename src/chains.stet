// What a trace asks, and what counts as a chain of evidence. The search's claims are in these
// terms.
import ./history { Gap, Stay }
import ./minutes { Direction, Minute, Span }
import ./moves { AnimalId, MoveFile, PremisesId }
import ./records { Records, stays_are_what_the_moves_show }
import ./whereabouts { was_at }

pub type Subject = herd(PremisesId) | animal(AnimalId)

pub data Query { direction: Direction, subject: Subject, window: Span }

// What an officer has ruled out of a trace.
pub type Cut =
  | stop(AnimalId)         // No chain goes on from the animal.
  | exclusion(PremisesId)  // No meeting on the premises is a link.

// `source` is the stay of the animal that's one link closer to the subject.
pub type Evidence = named | in_herd(Stay) | met(own: Stay, source: Stay)

// How an animal came into a trace. It's followed from `time` on.
pub data Link { animal: AnimalId, time: Minute, evidence: Evidence }

// Whether it's the stay that the records give the animal at that time.
spec fn is_current_stay(records: Records, stay: Stay, animal: AnimalId, time: Minute) -> Bool {
  records.has(stay) and stay.animal == animal and stay.span.has(time)
}

// Whether a chain may begin with the link: it's the animal that was named, or one of the herd.
pub spec fn begins(records: Records, query: Query, link: Link) -> Bool {
  query.window.has(link.time) and match (query.subject, link.evidence) {
    (:animal(animal), :named) => link.animal == animal
    (:herd(premises), :in_herd(stay)) =>
      stay.premises == premises and is_current_stay(records, stay, link.animal, link.time)
    else => false
  }
}

// Whether `link` may come after `previous`: its animal wasn't stopped, the two were on the same
// premises in the same minute, that premises wasn't excluded, and time hasn't turned round.
pub spec fn follows(
  records: Records,
  query: Query,
  cuts: Set<Cut>,
  previous: Link,
  link: Link,
) -> Bool {
  :met(own, source) = link.evidence else return false
  not cuts.has(:stop(previous.animal))
    and is_current_stay(records, own, link.animal, link.time)
    and is_current_stay(records, source, previous.animal, link.time)
    and own.premises == source.premises
    and not cuts.has(:exclusion(own.premises))
    and query.window.has(link.time)
    and if query.direction is :forward {
      previous.time <= link.time
    } else {
      previous.time >= link.time
    }
}

pub spec fn is_chain(records: Records, query: Query, cuts: Set<Cut>, links: [Link]) -> Bool {
  links.size > 0
    and begins(records, query, links[0])
    and every i in 1..links.size { follows(records, query, cuts, links[i - 1], links[i]) }
}

// Whether some chain of at most `count` links reaches the animal by that time.
pub spec fn can_reach(
  records: Records,
  query: Query,
  cuts: Set<Cut>,
  count: Int,
  animal: AnimalId,
  time: Minute,
) -> Bool {
  opaque
  any links: List<Link> {
    is_chain(records, query, cuts, links)
      and links.size <= count
      and links[links.size - 1].animal == animal
      and not query.direction.is_sooner(time, links[links.size - 1].time)
  }
}

// Whether a trace out to circle `widest` has to report the gap. In some minute of it that's within
// the dates, its animal is in the trace, or may have been in the herd or with a followed animal.
pub spec fn bears_on(
  records: Records,
  query: Query,
  cuts: Set<Cut>,
  widest: Int,
  gap: Gap,
) -> Bool {
  opaque
  records.has_gap(gap) and any minute: Minute {
    gap.has(minute)
      and query.window.has(minute)
      and (can_reach(records, query, cuts, widest + 1, gap.animal, minute)
        or (query.subject is :herd(premises) and gap.may_be_at(records.transit, premises, minute))
        or any stay: Stay {
          stands_beside(records, cuts, stay, gap, minute)
            and can_reach(records, query, cuts, widest, stay.animal, minute)
        })
  }
}

// Whether the stay has an animal that wasn't stopped, in that minute, where the gap's animal may
// have been. An excluded premises doesn't count.
pub spec fn stands_beside(
  records: Records,
  cuts: Set<Cut>,
  stay: Stay,
  gap: Gap,
  minute: Minute,
) -> Bool {
  records.has(stay)
    and stay.span.has(minute)
    and gap.may_be_at(records.transit, stay.premises, minute)
    and not cuts.has(:stop(stay.animal))
    and not cuts.has(:exclusion(stay.premises))
}

// A chain reaches each of its animals, and so at least by the end of the dates. It's a List, as in
// `can_reach`, since a slice may be longer than any List.
pub proof fn a_chain_reaches_its_links(
  records: Records,
  query: Query,
  cuts: Set<Cut>,
  links: List<Link>,
  at: Int,
  count: Int,
  time: Minute,
) {
  require is_chain(records, query, cuts, links) and 0 <= at < links.size and at < count
  require time == query.direction.end(query.window)
    or not query.direction.is_sooner(time, links[at].time)
  claim can_reach(records, query, cuts, count, links[at].animal, time)

  prove is_chain(records, query, cuts, links[..at + 1])
}

// Whether the chain goes on from none of the stopped animals, though it may end at one, and has no
// meeting on an excluded premises.
pub spec fn avoids(links: [Link], cuts: Set<Cut>) -> Bool {
  every i in 0..links.size - 1 {
    not cuts.has(:stop(links[i].animal))
      and not (links[i + 1].evidence is :met(own, _) and cuts.has(:exclusion(own.premises)))
  }
}

// Whether the chain was real when it was given out: it's a chain unless it has been cut since,
// and no chain to its animal is shorter.
pub spec fn is_shortest_unless_cut(
  records: Records,
  query: Query,
  cuts: Set<Cut>,
  links: [Link],
) -> Bool {
  opaque
  links.size > 0
    and (not avoids(links, cuts) or is_chain(records, query, cuts, links))
    and not can_reach(
      records,
      query,
      cuts,
      links.size - 1,
      links[links.size - 1].animal,
      query.direction.end(query.window),
    )
}

pub proof fn cuts_open_no_shorter_chain(
  records: Records,
  query: Query,
  cuts: Set<Cut>,
  more: Set<Cut>,
  links: [Link],
) {
  require is_shortest_unless_cut(records, query, cuts, links)
    and every cut in cuts { more.has(cut) }
  claim is_shortest_unless_cut(records, query, more, links)

  prove every other: List<Link> {
    if is_chain(records, query, more, other) { is_chain(records, query, cuts, other) }
  }
}

// **A chain is borne out by the file.** Its moves put the first animal in the herd, and both
// animals of each later link on the premises that the link names, at the link's time.
pub proof fn the_moves_show_every_link(
  records: Records,
  file: MoveFile,
  query: Query,
  cuts: Set<Cut>,
  links: [Link],
  at: Int,
) {
  require records.are_true_to(file)
    and is_chain(records, query, cuts, links)
    and 0 <= at < links.size
  claim if at == 0 and query.subject is :herd(premises) {
    was_at(file, records.transit, links[0].animal, premises, links[0].time)
  }

  claim if at > 0 {
    links[at].evidence is :met(own, _)
      and was_at(file, records.transit, links[at].animal, own.premises, links[at].time)
      and was_at(file, records.transit, links[at - 1].animal, own.premises, links[at].time)
  }

  link = links[at]
  if link.evidence is :in_herd(own) | :met(own, _) {
    stays_are_what_the_moves_show(records, file, link.animal, own.premises, link.time)
  }
}

// Any animal that the moves put in the herd, within the dates, begins a chain.
pub proof fn every_herd_member_begins_a_chain(
  records: Records,
  file: MoveFile,
  query: Query,
  animal: AnimalId,
  time: Minute,
) {
  require records.are_true_to(file) and query.window.has(time)
  require query.subject is :herd(premises) and was_at(file, records.transit, animal, premises, time)
  claim any stay: Stay {
    begins(records, query, Link { animal, time, evidence: :in_herd(stay) })
  }

  if query.subject is :herd(premises) {
    stays_are_what_the_moves_show(records, file, animal, premises, time)
  }
}

// Any meeting that the moves show carries a chain on, if it's within the dates and isn't sooner
// than the link before.
pub proof fn every_meeting_is_a_link(
  records: Records,
  file: MoveFile,
  query: Query,
  cuts: Set<Cut>,
  previous: Link,
  animal: AnimalId,
  premises: PremisesId,
  time: Minute,
) {
  require records.are_true_to(file) and not cuts.has(:stop(previous.animal))
  require not cuts.has(:exclusion(premises))
  require query.window.has(time) and not query.direction.is_sooner(time, previous.time)
  require was_at(file, records.transit, previous.animal, premises, time)
    and was_at(file, records.transit, animal, premises, time)
  claim any own: Stay, source: Stay {
    follows(records, query, cuts, previous, Link { animal, time, evidence: :met(own, source) })
  }

  stays_are_what_the_moves_show(records, file, animal, premises, time)
  stays_are_what_the_moves_show(records, file, previous.animal, premises, time)
}
