// What a trace asks, and what counts as a chain of evidence. The search's claims are in these
// terms.
import ./history { Stay }
import ./minutes { Direction, Minute, Span }
import ./moves { AnimalId, PremisesId }
import ./records { Records }

pub type Subject = herd(PremisesId) | animal(AnimalId)

pub data Query { direction: Direction, subject: Subject, window: Span }

// `source` is the stay of the animal that's one link closer to the subject.
pub type Evidence = named | in_herd(Stay) | met(own: Stay, source: Stay)

// How an animal came into a trace. It's followed from `time` on.
pub data Link { animal: AnimalId, time: Minute, evidence: Evidence }

spec fn places(records: Records, stay: Stay, animal: AnimalId, time: Minute) -> Bool {
  records.has(stay) and stay.animal == animal and stay.span.has(time)
}

// Whether a chain may begin with the link: it's the animal that was named, or one of the herd.
pub spec fn begins(records: Records, query: Query, link: Link) -> Bool {
  query.window.has(link.time) and match (query.subject, link.evidence) {
    (:animal(animal), :named) => link.animal == animal
    (:herd(premises), :in_herd(stay)) =>
      stay.premises == premises and places(records, stay, link.animal, link.time)
    else => false
  }
}

// Whether `link` may come after `previous`: its animal wasn't stopped, the two were on the same
// premises in the same minute, and time hasn't turned round.
pub spec fn follows(
  records: Records,
  query: Query,
  stopped: Set<AnimalId>,
  previous: Link,
  link: Link,
) -> Bool {
  :met(own, source) = link.evidence else return false
  not stopped.has(previous.animal)
    and places(records, own, link.animal, link.time)
    and places(records, source, previous.animal, link.time)
    and own.premises == source.premises
    and query.window.has(link.time)
    and if query.direction is :forward {
      previous.time <= link.time
    } else {
      previous.time >= link.time
    }
}

pub spec fn is_chain(
  records: Records,
  query: Query,
  stopped: Set<AnimalId>,
  links: [Link],
) -> Bool {
  links.size > 0
    and begins(records, query, links[0])
    and every i in 1..links.size { follows(records, query, stopped, links[i - 1], links[i]) }
}
