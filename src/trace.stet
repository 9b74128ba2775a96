// One officer's trace: it runs a search a turn at a time, and remembers what it has reported.
import ./chains { Link, Query, is_chain }
import ./history { Gap }
import ./minutes { Minute }
import ./moves { AnimalId }
import ./records { Records }
import ./search { Search, reaches_the_end_of_every_chain }

pub const max_circles = 1_000
const items_per_turn = 200

pub type CircleNumber = Int where 0 <= it <= max_circles

pub type Event =
  | contact(chain: List<Link>)
  | rerouted(chain: List<Link>)  // A stop cut the animal's chain, and this one replaces it.
  | dropped(AnimalId)            // A stop cut the animal's chain, and it has no other.
  | gap(Gap)
  | done(animals: Size, gaps: Size, is_exhausted: Bool)

// What the next turn reports. Drops come last, since the widest circle may still find a way round.
type Stage =
  | links(circle: Size, at: Size)
  | gaps(circle: Size, at: Size)
  | drops(unchecked: Size)
  | done

// For each animal that was reported, the animals that its chain went through.
type Routes = Map<AnimalId, List<AnimalId>>

pub type Trace {
  search: Search,
  widest: CircleNumber,
  stage: Stage = :links(0, 0),
  reported: Routes = Map(),
  reported_gaps: Set<(AnimalId, Minute)> = Set(),  // by the time of the move that ends each
}
  // Every link that the stage has gone past is of an animal that was reported.
  claim every circle in 0..@search.circles.size {
    every at in 0..@search.circles[circle].links.size {
      if is_past(@stage, circle, at) { @reported.has(@search.circles[circle].links.key_at(at)) }
    }
  }
  claim match @stage {
    :links(circle, at) =>
      circle < @search.circles.size or (circle == @search.circles.size and at == 0)
    :gaps(circle, _) => circle < @search.circles.size
    :drops(_) | :done => @search.circles.size > @widest or @search.is_exhausted()
  }

spec fn is_past(stage: Stage, circle: Int, at: Int) -> Bool {
  match stage {
    :links(next_circle, next_at) => circle < next_circle or (circle == next_circle and at < next_at)
    :gaps(next_circle, _) => circle <= next_circle
    :drops(_) | :done => true
  }
}

// Whether a chain that avoids the stops, and fits in the trace's circles, leads to the animal.
spec fn Trace.leads_to(self, links: [Link], animal: AnimalId) -> Bool {
  is_chain(@search.records, @search.query, @search.stopped, links)
    and links.size <= @widest + 1
    and links[links.size - 1].animal == animal
}

// **Nobody is lost.** When a trace is done, every such animal has been reported, and not dropped.
pub proof fn a_done_trace_has_every_animal(trace: Trace, links: [Link], animal: AnimalId) {
  require trace.is_done() and trace.leads_to(links, animal)
  claim trace.reported.has(animal)

  reaches_the_end_of_every_chain(trace.search, links)
}

// An animal is only dropped when there's no such chain.
pub proof fn a_dropped_animal_has_no_chain(trace: Trace, links: [Link], animal: AnimalId) {
  require trace.is_true(:dropped(animal))
  claim not trace.leads_to(links, animal)

  if trace.leads_to(links, animal) { reaches_the_end_of_every_chain(trace.search, links) }
}

pub fn Trace.new(records: Records, query: Query, widest: CircleNumber) -> Trace {
  claim result.reported.is_empty() and result.search.stopped.is_empty()
  claim result.search.query == query and result.widest == widest

  Trace { search: Search(records, query), widest }
}

// Returns false if that would be narrower than it is. Otherwise the trace runs until it's done
// again.
pub fn Trace.widen_to(edit self, widest: CircleNumber) -> Bool {
  claim @widest == max(widest, old @widest)
  claim identical(self, Trace { ..old self, widest: @widest, stage: @stage })

  if widest < @widest { return false }
  @widest = widest
  @stage = @stage.resumed(@search.circles.size)
  true
}

// Stops the branch that goes through the animal. The trace then runs until it's done again.
pub fn Trace.stop_at(edit self, animal: AnimalId) {
  claim every other: AnimalId {
    @search.stopped.has(other) == (other == animal or (old @search.stopped).has(other))
  }

  claim @search.query == old @search.query and @widest == old @widest and @reported == old @reported

  @search.stop_at(animal)
  @stage = @stage.resumed(@search.circles.size)
}

// Carries on from the first circle that's missing, unless it's still reporting an earlier one.
fn Stage.resumed(self, circle_count: Size) -> Stage {
  if self is :links(circle, _) | :gaps(circle, _) and circle < circle_count { return self }
  :links(circle_count, 0)
}

pub fn Trace.is_done(self) -> Bool { @stage is :done }

// Finds one circle or reports part of one, so that commands and other traces get their turns too.
pub fn Trace.take_turn(edit self) -> List<Event> {
  claim if succeeds {
    every event in result { @is_true(event) }
  }

  claim if succeeds { announce(result, old @reported, @reported) }
  claim @search.stopped == old @search.stopped
  claim @search.query == old @search.query and @widest == old @widest

  match @stage {
    :links(circle, at) if circle < @search.circles.size => return @report_links(circle, at)
    :links(circle, _) if circle <= @widest and not @search.is_exhausted() => @search.widen()
    :links(_, _) => @stage = :drops(@reported.size)
    :gaps(circle, at) => return @report_gaps(circle, at)
    :drops(unchecked) if unchecked > 0 => return @report_drops(unchecked)
    :drops(_) => {
      @stage = :done
      return [:done(@reported.size, @reported_gaps.size, @search.is_exhausted())]
    }
    :done => {}
  }

  []
}

// A chain is real and avoids all the stops so far, and a drop comes only after a full search.
spec fn Trace.is_true(self, event: Event) -> Bool {
  match event {
    :contact(chain) | :rerouted(chain) =>
      is_chain(@search.records, @search.query, @search.stopped, chain)
    :dropped(animal) =>
      @stage is :drops(_) and not @search.has_reached(animal) and not @reported.has(animal)
    :done(_, _, _) => @is_done()
    :gap(_) => true
  }
}

// Whether the events tell the officer of each animal that was added to `reported`.
spec fn announce(events: [Event], before: Routes, after: Routes) -> Bool {
  every animal, _ in after {
    before.has(animal)
      or any event in events { event is :contact(chain) and chain.last()?.animal == animal }
  }
}

fn Trace.report_links(edit self, circle: Size, from: Size) -> List<Event> {
  proved require @stage == :links(circle, from) and circle < @search.circles.size
  claim every event in result { @is_true(event) }
  claim announce(result, old @reported, @reported)

  var events = List<Event>()
  count = @search.circles[circle].links.size
  to = min(from + items_per_turn, count)
  for at in from..to {
    invariant announce(events, old @reported, @reported)
    invariant every other, _ in old @reported { @reported.has(other) }
    invariant every i in from..at { @reported.has(@search.circles[circle].links.key_at(i)) }

    animal = @search.circles[circle].links.key_at(at)
    if @reported.get(animal) is some(route) and not route.any(each => @search.stopped.has(each)) {
      continue
    }

    chain = @search.chain(circle, animal)
    is_new = @reported.put(animal, chain[..circle].map(link => link.animal)) is none
    events.push(if is_new { :contact(chain) } else { :rerouted(chain) })
  }

  @stage = if to < count { :links(circle, to) } else { :gaps(circle, 0) }
  events
}

fn Trace.report_gaps(edit self, circle: Size, from: Size) -> List<Event> {
  proved require @stage == :gaps(circle, from)
  claim every event in result { event is :gap(_) }

  var events = List<Event>()
  count = @search.circles[circle].gaps.size
  to = min(from + items_per_turn, count)
  for gap in @search.circles[circle].gaps[from..to] {
    if @reported_gaps.add((gap.animal, gap.later.time)) { events.push(:gap(gap)) }
  }

  @stage = if to < count { :gaps(circle, to) } else { :links(circle + 1, 0) }
  events
}

// Goes from the end, because a removal moves the last entry into the gap.
fn Trace.report_drops(edit self, unchecked: Size) -> List<Event> {
  proved require @stage == :drops(unchecked)
  claim every event in result { @is_true(event) }
  claim every animal, _ in @reported { (old @reported).has(animal) }

  var events = List<Event>()
  left = max(unchecked - items_per_turn, 0)
  for at in reverse left..unchecked {
    animal = @reported.key_at(at)
    if @search.has_reached(animal) { continue }
    @reported.swap_remove(animal)
    events.push(:dropped(animal))
  }

  @stage = :drops(left)
  events
}
