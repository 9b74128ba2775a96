// What a trace has told its officer. Every event is made here, so the two can't disagree.
import ./chains { Cut, Link, avoids }
import ./history { Gap, GapId }
import ./moves { AnimalId, PremisesId }
import ./room { per_hop, per_noted }

pub type Event =
  | contact(chain: List<Link>)
  | rerouted(chain: List<Link>)  // The animal's chain was cut, and this one replaces it.
  | dropped(AnimalId)            // The animal's chain was cut, and it has no other.
  | gap(Gap)
  | done(animals: Size, gaps: Size, is_exhausted: Bool)

// The chain that an officer holds for the animal after reading the events: the latest that led to
// it, unless a `dropped` came since.
pub spec fn held(events: [Event], animal: AnimalId) -> List<Link>? {
  claim if result is some(chain) { chain.last()?.animal == animal }

  event = events.last() else return none
  match event {
    :contact(chain) | :rerouted(chain) if chain.last()?.animal == animal => chain
    :dropped(gone) if gone == animal => none
    else => held(events[..events.size - 1], animal)
  }
}

// Whether each event fits those before it. No animal is a new contact while it's held, only one
// that's held is rerouted or dropped, and no gap comes twice.
spec fn are_consistent(events: [Event]) -> Bool {
  event = events.last() else return true
  earlier = events[..events.size - 1]
  are_consistent(earlier) and match event {
    :contact(chain) => chain.last() is some(link) and held(earlier, link.animal) is none
    :rerouted(chain) => chain.last() is some(link) and held(earlier, link.animal) is not none
    :dropped(animal) => held(earlier, animal) is not none
    :gap(_) => not earlier.has(event)
    :done(_, gaps, _) => gaps == earlier.count(each => each is :gap(_))
  }
}

// All that can cut a chain at one of its meetings: whom it goes on from, and where they met.
pub data Hop { source: AnimalId, premises: PremisesId }

pub type Ledger {
  // For each animal that the officer holds, the meetings along its chain.
  pub readonly routes: Map<AnimalId, List<Hop>> = Map(),
  hop_count: Size = 0,  // along all of those chains
  gaps: Set<GapId> = Set(),
  pub readonly told: ProofOnly<List<Event>> = proof_only([]),
}
  claim are_consistent(@told)
  claim @hop_count == @routes.values().sum(route => route.size)

  // An animal is in `routes` from its `contact` until its `dropped`, with its latest chain.
  claim every animal: AnimalId { is_route_of(@routes.get(animal), held(@told, animal)) }
  claim every id: GapId { @gaps.has(id) == has_gap_with_id(@told, id) }
  claim @gaps.size == @told.count(event => event is :gap(_))

spec fn is_route_of(route: List<Hop>?, links: List<Link>?) -> Bool {
  chain = links else return route is none
  route is some(hops) and hops.size == chain.size - 1 and every i in 0..hops.size {
    hops[i].source == chain[i].animal
      and chain[i + 1].evidence is :met(own, _)
      and hops[i].premises == own.premises
  }
}

fn route_of(chain: [Link]) -> List<Hop> {
  require chain.size > 0

  List.filled_by(chain.size - 1, i => {
    :met(own, _) = chain[i + 1].evidence else panic("only a chain's first link isn't a meeting")
    Hop { source: chain[i].animal, premises: own.premises }
  })
}

pub spec fn has_gap_with_id(events: [Event], id: GapId) -> Bool {
  any event in events { event is :gap(gap) and gap.id() == id }
}

pub fn Ledger.new() -> Ledger {
  claim result.told.is_empty()

  Ledger {}
}

pub fn Ledger.room_used(self) -> Int {
  (@routes.size + @gaps.size) * per_noted + @hop_count * per_hop
}

pub fn Ledger.has_uncut_chain(self, animal: AnimalId, cuts: Set<Cut>) -> Bool {
  claim result == (held(@told, animal) is some(chain) and avoids(chain, cuts))

  @routes.get(animal) is some(route)
    and not route.any(hop => cuts.has(:stop(hop.source)) or cuts.has(:exclusion(hop.premises)))
}

pub fn Ledger.tell_chain(edit self, take chain: List<Link>) -> Event {
  require chain.size > 0
  claim result == :contact(old chain) or result == :rerouted(old chain)
  claim @told == old @told + [result]
  claim every animal: AnimalId {
    held(@told, animal)
      == if (old chain).last()?.animal == animal {
        some(old chain)
      } else {
        held(old @told, animal)
      }
  }

  last = chain.size - 1
  replaced = @routes.put(chain[last].animal, route_of(chain))
  @hop_count += last - (replaced?.size else 0)
  event: Event = if replaced is none { :contact(chain) } else { :rerouted(chain) }
  @told = proof_only(@told + [event])
  event
}

pub fn Ledger.tell_dropped(edit self, animal: AnimalId) -> Event {
  proved require @routes.has(animal)
  claim result == :dropped(animal) and @told == old @told + [result]
  claim every other: AnimalId {
    held(@told, other) == if other == animal { none } else { held(old @told, other) }
  }

  claim identical(@routes.entry_list(), map_without_key((old @routes).entry_list(), animal))

  @hop_count -= @routes[animal].size
  @routes.swap_remove(animal)

  // The room is given back, so the memory has to be too, each time that the map halves.
  if @routes.size.is_power_of_two() { @routes.shrink_to_fit() }
  @told = proof_only(@told + [Event.dropped(animal)])
  :dropped(animal)
}

// Returns none if the officer has been told of it before.
pub fn Ledger.tell_gap(edit self, gap: Gap) -> Event? {
  claim if result is some(event) {
    event == :gap(gap) and @told == old @told + [event]
  } else {
    @told == old @told
  }

  claim has_gap_with_id(@told, gap.id())
  claim every animal: AnimalId { held(@told, animal) == held(old @told, animal) }

  if not @gaps.add(gap.id()) { return none }
  @told = proof_only(@told + [Event.gap(gap)])
  :gap(gap)
}

pub fn Ledger.tell_done(edit self, is_exhausted: Bool) -> Event {
  claim result is :done(animals, _, ending) and animals == @routes.size and ending == is_exhausted
  claim @told == old @told + [result]
  claim every animal: AnimalId { held(@told, animal) == held(old @told, animal) }

  event: Event = :done(@routes.size, @gaps.size, is_exhausted)
  @told = proof_only(@told + [event])
  event
}
