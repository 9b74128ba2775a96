// One officer's trace: it runs a search a turn at a time, and remembers what it has reported.
part proofs/trace

import ./chains {
  Cut, Link, Query, avoids, bears_on, is_chain, is_shortest_unless_cut, cuts_open_no_shorter_chain,
}
import ./history { Gap }
import ./ledger { Event, Ledger, has_gap_with_id, held }
import ./minutes { Minute }
import ./moves { AnimalId }
import ./records { Records, a_gap_is_known_by_its_id }
import ./room { per_found }
import ./search {
  Search, a_cut_link_affects_a_circle, affects, a_found_gap_bears_on_the_trace, finds_every_gap,
  members_match_chains, reaches_the_end_of_every_chain,
}

pub const max_circles = 1_000
const items_per_turn = 200

pub type CircleNumber = Int where 0 <= it <= max_circles

// What the next turn reports. Drops come last, since the widest circle may still find a way round.
type Stage =
  | links(circle: Size, at: Size)
  | gaps(circle: Size, at: Size)
  | drops(unchecked: Size)
  | done

pub type Trace {
  pub readonly search: Search,
  pub readonly widest: CircleNumber,
  stage: Stage = :links(0, 0),
  gaps: List<Gap> = [],  // those of the circle that's being reported
  pub readonly ledger: Ledger = Ledger(),
}
  claim @search.circles.size <= @widest + 1
  claim are_shortest_unless_cut(@search, @widest, @ledger.told)

  // The officer holds an uncut chain for every link that the stage has gone past.
  claim every circle in 0..@search.circles.size {
    every at in 0..@search.circles[circle].links.size {
      if is_past(@stage, circle, at) {
        holds_uncut(@ledger.told, @search.cuts, @search.circles[circle].links.entry_list()[at].key)
      }
    }
  }

  // The officer was told of every gap that the stage has gone past, and of none that's made up.
  claim every circle in 0..@search.circles.size {
    every at, gap in @search.circles[circle].gaps {
      if is_past_gap(@stage, circle, at) { has_gap_with_id(@ledger.told, gap.id()) }
    }
  }
  claim has_only_real_gaps(@search.records, @ledger.told)

  // Only the newest circle is ever being reported, so only its gaps are needed.
  claim if @stage is :links(circle, _) | :gaps(circle, _) and circle < @search.circles.size {
    circle + 1 == @search.circles.size and @gaps == @search.circles[circle].gaps
  }

  // The search has reached every animal that was checked and not dropped.
  claim match @stage {
    :drops(unchecked) => are_reached_from(@search, @ledger, unchecked)
    :done => are_reached_from(@search, @ledger, 0)
    else => true
  }
  claim match @stage {
    :links(circle, at) =>
      circle < @search.circles.size or (circle == @search.circles.size and at == 0)
    :gaps(circle, at) => circle < @search.circles.size and at <= @search.circles[circle].gaps.size
    :drops(_) | :done => @search.circles.size > @widest or @search.is_exhausted()
  }

// Whether a chain that avoids the cuts, and fits in the trace's circles, leads to the animal.
spec fn Trace.leads_to(self, links: [Link], animal: AnimalId) -> Bool {
  is_chain(@search.records, @search.query, @search.cuts, links)
    and links.size <= @widest + 1
    and links[links.size - 1].animal == animal
}

spec fn Trace.has_to_report(self, gap: Gap) -> Bool {
  bears_on(@search.records, @search.query, @search.cuts, @widest, gap)
}

// **Nobody is lost.** When a trace is done, every such animal has been reported, and not dropped.
pub proof fn a_done_trace_has_every_animal(trace: Trace, links: [Link], animal: AnimalId) {
  require trace.is_done() and trace.leads_to(links, animal)
  claim held(trace.ledger.told, animal) is not none

  reaches_the_end_of_every_chain(trace.search, links)
}

// **No chain is left cut.** When a trace is done, each chain that the officer holds is real, leads
// to its animal, avoids all the cuts, and is as short as any that does the same.
pub proof fn a_done_trace_holds_shortest_chains(trace: Trace, animal: AnimalId, other: List<Link>) {
  require trace.is_done()
  claim if held(trace.ledger.told, animal) is some(chain) {
    trace.leads_to(chain, animal)
      and (not trace.leads_to(other, animal) or chain.size <= other.size)
  }

  // Whatever wasn't dropped is in a circle, and a done trace has gone past them all.
  prove if held(trace.ledger.told, animal) is not none {
    trace.search.has_reached(animal) and holds_uncut(trace.ledger.told, trace.search.cuts, animal)
  }
}

// **Order doesn't matter.** Done traces of one question, with the same circles and cuts, hold the
// same animals in the same circles, however they came to be done.
pub proof fn the_order_of_cuts_does_not_matter(a: Trace, b: Trace, animal: AnimalId) {
  require a.is_done() and b.is_done() and identical(a.search.records, b.search.records)
  require a.search.query == b.search.query
    and a.widest == b.widest
    and a.search.cuts == b.search.cuts
  claim if held(a.ledger.told, animal) is some(chain) {
    held(b.ledger.told, animal) is some(other) and other.size == chain.size
  }

  chain = held(a.ledger.told, animal) else return
  a_done_trace_holds_shortest_chains(a, animal, chain)
  prove b.leads_to(chain, animal)
  a_done_trace_has_every_animal(b, chain, animal)
  other = held(b.ledger.told, animal) else return
  a_done_trace_holds_shortest_chains(b, animal, chain)
  prove a.leads_to(other, animal)
  a_done_trace_holds_shortest_chains(a, animal, other)
}

// **Exhausted.** Once `done` has said so, the officer holds every animal that a chain of any length
// leads to, so widening would add nobody.
pub proof fn an_exhausted_trace_has_every_animal(
  trace: Trace,
  animals: Size,
  gaps: Size,
  links: [Link],
) {
  require trace.is_true(:done(animals, gaps, true))
  require is_chain(trace.search.records, trace.search.query, trace.search.cuts, links)
  claim held(trace.ledger.told, links[links.size - 1].animal) is not none

  reaches_the_end_of_every_chain(trace.search, links)
}

// **No gap goes unmentioned.** When a trace is done, it has reported every gap that bears on it.
pub proof fn a_done_trace_has_every_gap(trace: Trace, gap: Gap) {
  require trace.is_done() and trace.has_to_report(gap)
  claim trace.ledger.told.has(:gap(gap))

  finds_every_gap(trace.search, trace.widest, gap)

  // The ledger only remembers a gap's id, but no other gap has the same one.
  prove every event in trace.ledger.told {
    if event is :gap(other) and other.id() == gap.id() { other == gap }
  } by {
    if event is :gap(other) { a_gap_is_known_by_its_id(trace.search.records, gap, other) }
  }
}

// **A held animal's own gap never lapses.** It's reported if any of it is within the dates, once a
// chain has reached the animal, wherever and however long ago it began.
pub proof fn a_done_trace_has_its_animals_gaps(
  trace: Trace,
  links: List<Link>,
  gap: Gap,
  minute: Minute,
) {
  require trace.is_done() and trace.leads_to(links, gap.animal)
  require trace.search.records.has_gap(gap)
    and gap.has(minute)
    and trace.search.query.window.has(minute)
  require not trace.search.query.direction.is_sooner(minute, links[links.size - 1].time)
  claim trace.ledger.told.has(:gap(gap))

  a_done_trace_has_every_gap(trace, gap)
}

// An animal is only dropped when there's no such chain.
pub proof fn a_dropped_animal_has_no_chain(trace: Trace, links: [Link], animal: AnimalId) {
  require trace.is_true(:dropped(animal))
  claim not trace.leads_to(links, animal)

  if trace.leads_to(links, animal) { reaches_the_end_of_every_chain(trace.search, links) }
}

pub fn Trace.new(records: Records, query: Query, widest: CircleNumber) -> Trace {
  claim result.ledger.told.is_empty() and result.search.cuts.is_empty()
  claim result.search.query == query and result.widest == widest and not result.is_done()
  claim identical(result.search.records, records)

  Trace { search: Search(records, query), widest }
}

// Returns false if that would be narrower than it is. Otherwise the trace runs until it's done
// again.
pub fn Trace.widen_to(edit self, widest: CircleNumber) -> Bool {
  claim @widest == max(widest, old @widest) and result == (widest >= old @widest)
  claim if result { not @is_done() } else { identical(self, old self) }
  claim identical(self, Trace { ..old self, widest: @widest, stage: @stage })

  if widest < @widest { return false }
  @widest = widest
  @stage = @stage.resumed(@search.circles.size)
  true
}

// The trace then runs until it's done again.
pub fn Trace.cut(edit self, cut: Cut) {
  claim every other: Cut {
    @search.cuts.has(other) == (other == cut or (old @search.cuts).has(other))
  }

  claim @search.query == old @search.query and @widest == old @widest
  claim identical(@ledger, old @ledger) and identical(@search.records, old @search.records)
  claim not @is_done()

  @search.cut(cut)
  @stage = @stage.resumed(@search.circles.size)
  prove are_shortest_unless_cut(@search, @widest, @ledger.told) by {
    cuts_open_no_shorter_chain_to_anyone(old @search, @search, @widest, @ledger.told)
  }

  prove every circle in 0..@search.circles.size {
    every at in 0..@search.circles[circle].links.size {
      if is_past(@stage, circle, at) {
        holds_uncut(@ledger.told, @search.cuts, @search.circles[circle].links.key_at(at))
      }
    }
  } by {
    stays_uncut(
      old @search,
      @widest,
      @ledger.told,
      @search.cuts,
      circle,
      @search.circles[circle].links.key_at(at),
    )
  }
}

// Carries on from the first circle that's missing, unless it's still reporting an earlier one.
fn Stage.resumed(self, circle_count: Size) -> Stage {
  if self is :links(circle, _) | :gaps(circle, _) and circle < circle_count { return self }
  :links(circle_count, 0)
}

pub fn Trace.is_done(self) -> Bool { @stage is :done }

pub fn Trace.room_used(self) -> Int {
  @search.room_used() + @gaps.size * per_found + @ledger.room_used()
}

// Finds one circle or reports part of one, so that commands and other traces get their turns too.
pub fn Trace.take_turn(edit self, free_room: Int) -> List<Event> {
  claim if succeeds {
    every event in result { @is_true(event) }
  }

  // Each turn brings it nearer to being done, and the one that gets there says so.
  claim if succeeds and not (old self).is_done() { is_less(@work_left(), (old self).work_left()) }
  claim if succeeds and not (old self).is_done() and @is_done() { result is [:done(_, _, _)] }

  // The ledger has just the events that were given out.
  claim if succeeds {
    @ledger.told == old @ledger.told + result
  } else {
    @ledger.told == old @ledger.told
  }

  claim @search.cuts == old @search.cuts and identical(@search.records, old @search.records)
  claim @search.query == old @search.query and @widest == old @widest

  match @stage {
    :links(circle, at) if circle < @search.circles.size => return @report_links(circle, at)
    :links(circle, _) if circle <= @widest and not @search.is_exhausted() =>
      @gaps = @search.widen(free_room)
    :links(_, _) => @stage = :drops(@ledger.routes.size)
    :gaps(circle, at) => return @report_gaps(circle, at)
    :drops(unchecked) if unchecked > 0 => return @report_drops(unchecked)
    :drops(_) => {
      @stage = :done
      return [@ledger.tell_done(@search.is_exhausted())]
    }
    :done => {}
  }

  []
}

// Counts the circles that are left, the stages left in this one, and the items left in this stage.
spec fn Trace.work_left(self) -> (Int, Int, Int) {
  match @stage {
    :links(circle, _) if circle >= @search.circles.size => (@widest + 2 - circle, 3, 0)
    :links(circle, at) => (@widest + 2 - circle, 2, max(@search.circles[circle].links.size - at, 0))
    :gaps(circle, at) => (@widest + 2 - circle, 1, @search.circles[circle].gaps.size - at)
    :drops(unchecked) => (0, 1, unchecked)
    :done => (0, 0, 0)
  }
}

// No count is negative, so this can't go on for ever.
spec fn is_less(a: (Int, Int, Int), b: (Int, Int, Int)) -> Bool {
  a.0 >= 0 and a.1 >= 0 and a.2 >= 0 and a < b
}

// A chain is real and avoids all the cuts so far, a gap bears on the trace, and a drop comes only
// after a full search.
spec fn Trace.is_true(self, event: Event) -> Bool {
  match event {
    :contact(chain) | :rerouted(chain) =>
      is_chain(@search.records, @search.query, @search.cuts, chain)
    :dropped(animal) =>
      @stage is :drops(_) and not @search.has_reached(animal) and not @ledger.routes.has(animal)
    :done(animals, _, is_exhausted) =>
      @is_done() and animals == @ledger.routes.size and is_exhausted == @search.is_exhausted()
    :gap(gap) => @has_to_report(gap)
  }
}

fn Trace.report_links(edit self, circle: Size, from: Size) -> List<Event> {
  proved require @stage == :links(circle, from) and circle < @search.circles.size
  claim is_less(@work_left(), (old self).work_left()) and not @is_done()
  claim every event in result { @is_true(event) }
  claim @ledger.told == old @ledger.told + result

  var events = List<Event>()
  count = @search.circles[circle].links.size
  to = min(from + items_per_turn, count)
  for at in from..to {
    invariant are_shortest_unless_cut(@search, @widest, @ledger.told)
    invariant every i in from..at {
      holds_uncut(@ledger.told, @search.cuts, @search.circles[circle].links.key_at(i))
    }

    animal = @search.circles[circle].links.key_at(at)
    if @ledger.has_uncut_chain(animal, @search.cuts) { continue }
    chain = @search.chain(circle, animal)
    proof a_first_chain_is_shortest(@search, chain, animal)
    events.push(@ledger.tell_chain(chain))
  }

  @stage = if to < count { :links(circle, to) } else { :gaps(circle, 0) }
  events
}

fn Trace.report_gaps(edit self, circle: Size, from: Size) -> List<Event> {
  proved require @stage == :gaps(circle, from)
  claim is_less(@work_left(), (old self).work_left()) and not @is_done()
  claim every event in result { @is_true(event) }
  claim @ledger.told == old @ledger.told + result

  var events = List<Event>()
  count = @gaps.size
  to = min(from + items_per_turn, count)
  for at in from..to {
    invariant every i in 0..at { has_gap_with_id(@ledger.told, @gaps[i].id()) }

    gap = @gaps[at]
    proof a_found_gap_bears_on_the_trace(@search, @widest, circle, gap)
    if @ledger.tell_gap(gap) is some(event) { events.push(event) }
  }

  @stage = if to < count { :gaps(circle, to) } else { :links(circle + 1, 0) }
  if to == count { @gaps = [] }
  events
}

// Goes from the end, because a removal moves the last entry into the gap.
fn Trace.report_drops(edit self, unchecked: Size) -> List<Event> {
  proved require @stage == :drops(unchecked) and unchecked > 0
  claim is_less(@work_left(), (old self).work_left()) and not @is_done()
  claim every event in result { @is_true(event) }
  claim @ledger.told == old @ledger.told + result

  var events = List<Event>()
  left = max(unchecked - items_per_turn, 0)
  for at in reverse left..unchecked {
    invariant @ledger.told == old @ledger.told + events
    invariant every other: AnimalId {
      if @search.has_reached(other) { held(@ledger.told, other) == held(old @ledger.told, other) }
    }

    invariant are_shortest_unless_cut(@search, @widest, @ledger.told)
    invariant are_reached_from(@search, @ledger, at)

    animal = @ledger.routes.key_at(at)
    if not @search.has_reached(animal) { events.push(@ledger.tell_dropped(animal)) }
  }

  @stage = :drops(left)
  events
}
