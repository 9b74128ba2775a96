// One officer's trace: it runs a search a turn at a time, and remembers what it has reported.
import ./moves { AnimalId }
import ./records { Records }
import ./search { Link, Query, Search }

pub const max_circles = 1_000
const items_per_turn = 200

pub type CircleNumber = Int where 0 <= it <= max_circles

pub type Event = contact(chain: List<Link>) | done(animals: Size, is_exhausted: Bool)

// What the next turn reports.
type Stage = links(circle: Size, at: Size) | done

pub type Trace {
  search: Search,
  widest: CircleNumber,
  stage: Stage = :links(0, 0),
  reported: Set<AnimalId> = Set(),
}

pub fn Trace.new(query: Query, widest: CircleNumber) -> Trace {
  Trace { search: Search(query), widest }
}

// Returns false if that would be narrower than it is. Otherwise the trace runs until it's done
// again.
pub fn Trace.widen_to(edit self, widest: CircleNumber) -> Bool {
  if widest < @widest { return false }
  @widest = widest
  if @stage is :done { @stage = :links(@search.circles.size, 0) }
  true
}

pub fn Trace.is_done(self) -> Bool { @stage is :done }

// Finds one circle or reports part of one, so that commands and other traces get their turns too.
pub fn Trace.take_turn(edit self, records: Records) -> List<Event> {
  var events = List<Event>()
  match @stage {
    :links(circle, at) if circle < @search.circles.size => @report_links(circle, at, edit events)
    :links(circle, _) if circle <= @widest and not @search.is_exhausted() => @search.widen(records)
    :links(_, _) => {
      events.push(:done(@reported.size, @search.is_exhausted()))
      @stage = :done
    }
    :done => {}
  }

  events
}

fn Trace.report_links(edit self, circle: Size, from: Size, edit events: List<Event>) {
  count = @search.circles[circle].links.size
  to = min(from + items_per_turn, count)
  for at in from..to {
    animal = @search.circles[circle].links.key_at(at)
    if @reported.add(animal) { events.push(:contact(@search.chain(circle, animal))) }
  }

  @stage = if to < count { :links(circle, to) } else { :links(circle + 1, 0) }
}
