// One officer's trace: it runs a search a turn at a time, and remembers what it has reported.
import ./chains { Link, Query, is_chain }
import ./history { Gap }
import ./minutes { Minute }
import ./moves { AnimalId }
import ./records { Records }
import ./search { Search }

pub const max_circles = 1_000
const items_per_turn = 200

pub type CircleNumber = Int where 0 <= it <= max_circles

pub type Event =
  | contact(chain: List<Link>)
  | rerouted(chain: List<Link>)  // A stop cut the animal's chain, and this one replaces it.
  | dropped(AnimalId)            // A stop cut the animal's chain, and it has no other.
  | gap(Gap)
  | done(animals: Size, gaps: Size, is_exhausted: Bool)

// What the next turn reports. Drops come last, since the widest circle may still find a way round.
type Stage =
  | links(circle: Size, at: Size)
  | gaps(circle: Size, at: Size)
  | drops(unchecked: Size)
  | done

pub type Trace {
  search: Search,
  widest: CircleNumber,
  stage: Stage = :links(0, 0),

  // For each animal that was reported, the animals that its chain went through.
  reported: Map<AnimalId, List<AnimalId>> = Map(),
  reported_gaps: Set<(AnimalId, Minute)> = Set(),  // by the time of the move that ends each
}

pub fn Trace.new(records: Records, query: Query, widest: CircleNumber) -> Trace {
  Trace { search: Search(records, query), widest }
}

// Returns false if that would be narrower than it is. Otherwise the trace runs until it's done
// again.
pub fn Trace.widen_to(edit self, widest: CircleNumber) -> Bool {
  if widest < @widest { return false }
  @widest = widest
  @resume()
  true
}

// Stops the branch that goes through the animal. The trace then runs until it's done again.
pub fn Trace.stop_at(edit self, animal: AnimalId) {
  @search.stop_at(animal)
  @resume()
}

// Carries on from the first circle that's missing, unless it's still reporting an earlier one.
fn Trace.resume(edit self) {
  if @stage is :links(circle, _) | :gaps(circle, _) and circle < @search.circles.size { return }
  @stage = :links(@search.circles.size, 0)
}

pub fn Trace.is_done(self) -> Bool { @stage is :done }

spec fn have_real_chains(search: Search, events: [Event]) -> Bool {
  every event in events {
    if event is :contact(chain) | :rerouted(chain) {
      is_chain(search.records, search.query, search.stopped, chain)
    }
  }
}

// Finds one circle or reports part of one, so that commands and other traces get their turns too.
pub fn Trace.take_turn(edit self) -> List<Event> {
  // Every chain that's reported is real, and avoids all the stops so far.
  claim if succeeds { have_real_chains(@search, result) }

  var events = List<Event>()
  match @stage {
    :links(circle, at) if circle < @search.circles.size => @report_links(circle, at, edit events)
    :links(circle, _) if circle <= @widest and not @search.is_exhausted() => @search.widen()
    :links(_, _) => @stage = :drops(@reported.size)
    :gaps(circle, at) => @report_gaps(circle, at, edit events)
    :drops(unchecked) if unchecked > 0 => @report_drops(unchecked, edit events)
    :drops(_) => {
      events.push(:done(@reported.size, @reported_gaps.size, @search.is_exhausted()))
      @stage = :done
    }
    :done => {}
  }

  events
}

fn Trace.report_links(edit self, circle: Size, from: Size, edit events: List<Event>) {
  count = @search.circles[circle].links.size
  to = min(from + items_per_turn, count)
  for at in from..to {
    animal = @search.circles[circle].links.key_at(at)
    if @reported.get(animal) is some(route) and not route.any(each => @search.stopped.has(each)) {
      continue
    }

    chain = @search.chain(circle, animal)
    is_new = @reported.put(animal, chain[..circle].map(link => link.animal)) is none
    events.push(if is_new { :contact(chain) } else { :rerouted(chain) })
  }

  @stage = if to < count { :links(circle, to) } else { :gaps(circle, 0) }
}

fn Trace.report_gaps(edit self, circle: Size, from: Size, edit events: List<Event>) {
  count = @search.circles[circle].gaps.size
  to = min(from + items_per_turn, count)
  for gap in @search.circles[circle].gaps[from..to] {
    if @reported_gaps.add((gap.animal, gap.later.time)) { events.push(:gap(gap)) }
  }

  @stage = if to < count { :gaps(circle, to) } else { :links(circle + 1, 0) }
}

// Goes from the end, because a removal moves the last entry into the gap.
fn Trace.report_drops(edit self, unchecked: Size, edit events: List<Event>) {
  left = max(unchecked - items_per_turn, 0)
  for at in reverse left..unchecked {
    animal = @reported.key_at(at)
    if @search.has_reached(animal) { continue }
    @reported.swap_remove(animal)
    events.push(:dropped(animal))
  }

  @stage = :drops(left)
}
