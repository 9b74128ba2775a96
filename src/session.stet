// The traces that are open on one connection. They take turns, and share nothing but the records.
import ./census
import ./ledger { Event }
import ./records { Records }
import ./replies
import ./requests { Listing, Refusal, Request }
import ./room { OutOfRoom }
import ./trace { Trace }

const max_open_traces = 256

pub type Session {
  records: read Records,
  total_room: Size,
  traces: Map<Text, Trace> = Map(),
  next_turn: Size = 0,
  awaited: (Text, Listing)? = none,  // a trace's list that has been asked for, and not yet sent
}
  claim every _, open in @traces { identical(open.search.records, @records) }

pub fn Session.new(records: Records, total_room: Size = room.per_connection) -> Session {
  Session { records, total_room }
}

pub fn Session.has_traces(self) -> Bool { not @traces.is_empty() }

pub fn Session.has_work(self) -> Bool { @traces.any((_, open) => not open.is_done()) }

// Whether the last command is still owed its reply, so that the next has to wait.
pub fn Session.owes_list(self) -> Bool { @awaited is not none }

// Returns the reply, or none if the client may be speaking some other protocol. One with a trace
// open isn't, and shouldn't lose its work to a typing mistake. A list is left to `send_list`.
pub fn Session.answer(edit self, line: [u8]) -> Text? {
  require not @owes_list()

  // **Traces are apart.** A line changes no trace but the one that it names.
  claim every name: Text {
    identical(@traces.get(name), (old @traces).get(name))
      or any requests.parse(asked, _) returned parsed {
        asked == line and parsed is some(request) and request.is_for(name)
      }
  }

  // **No trace goes without a word.** Unless the officer closed it, the reply says that it ended.
  claim every name, _ in old @traces {
    @traces.has(name)
      or (any requests.parse(_, _) returned parsed { parsed == some(Request.close(name)) })
      or any replies.out_of_room(own) returned last_line {
        own == name and result is some(lines) and lines.ends_with(last_line)
      }
  }

  {
    request = requests.parse(line, @records) else {
      if @has_traces() { fail Refusal.not_a_command }
      return none
    }

    reply = @carry_out(request)
    if request is :cut(name, _) and @free_room() < 0 { reply + @end(name) } else { reply }
  } catch refusal {
    replies.refused(refusal)
  }
}

fn Session.carry_out(edit self, request: Request) -> Text fails Refusal {
  claim every name: Text {
    (succeeds and request.is_for(name)) or identical(@traces.get(name), (old @traces).get(name))
  }

  // What's confirmed has been done, and a cut or a `widen` is followed by another `done`.
  claim if succeeds {
    match request {
      :trace(name, query, widest) => not (old @traces).has(name)
        and @traces.get(name) is some(open)
        and open.search.query == query
        and open.widest == widest
        and not open.is_done()
      :widen(name, widest) =>
        @traces.get(name) is some(open) and open.widest == widest and not open.is_done()
      :cut(name, cut) =>
        @traces.get(name) is some(open) and open.search.cuts.has(cut) and not open.is_done()
      :list(name, listing) => @awaited == (name, listing)
      :close(name) => not @traces.has(name)
      :records | :history(_) => true
    }
  }

  // No cut is undone, and an open trace takes any cut but the exclusion of its own herd.
  claim every name, was in old @traces {
    if @traces.get(name) is some(open) {
      every cut in was.search.cuts { open.search.cuts.has(cut) }
    }
  }

  claim if request is :cut(name, cut) and (old @traces).get(name) is some(was) {
    fails == (cut is :exclusion(premises) and was.search.query.subject == :herd(premises))
  }

  // **Nothing unasked.** Only its own `stop` or `exclude` makes a cut, and only a `widen` changes
  // the circles. A trace keeps its question, and what it has told the officer.
  claim every name: Text {
    if @traces.get(name) is some(open) {
      if (old @traces).get(name) is some(was) {
        open.search.query == was.search.query
          and open.ledger.told == was.ledger.told
          and (open.widest == was.widest or request is :widen(_, _))
          and every cut in open.search.cuts {
            was.search.cuts.has(cut) or request == :cut(name, cut)
          }
      } else {
        open.search.cuts.is_empty() and open.ledger.told.is_empty()
      }
    }
  }

  match request {
    :records => replies.summary(@records)
    :history(animal) => replies.history(animal, @records)
    :trace(name, query, widest) => {
      if @traces.has(name) { fail Refusal.name_in_use }
      if @traces.size >= max_open_traces { fail Refusal.too_many_traces }
      @traces[name] = Trace(@records, query, widest)
      replies.started(name, query)
    }
    :widen(name, widest) => {
      edit open = @traces.get(name) else fail Refusal.unknown_trace
      if not open.widen_to(widest) { fail Refusal.bad_circles }
      "widened {name} {widest}\n"
    }
    :cut(name, cut) => {
      edit open = @traces.get(name) else fail Refusal.unknown_trace
      if cut is :exclusion(premises) and open.search.query.subject == :herd(premises) {
        fail Refusal.own_herd
      }

      open.cut(cut)
      replies.cut(name, cut, @records)
    }
    :list(name, listing) => {
      @awaited = (name, listing)
      ""
    }
    :close(name) => {
      _ = @traces.swap_remove(name) else fail Refusal.unknown_trace
      "closed {name}\n"
    }
  }
}

// Sends the whole of the list that's owed, if there is one, unless its trace is still running.
pub fn Session.send_list<E>(edit self, send: fn(Text) fails E) {
  // **A list changes no trace,** and ends none.
  claim identical(@traces, old @traces)

  (name, listing) = @awaited else return
  if @traces.get(name) is some(open) {
    if not open.is_done() { return }
    match listing {
      :places(minute) =>
        replies.send_places(name, minute, census.places(open, minute), @records, send)
      :animals(premises, minute) => {
        members = census.animals(open, premises, minute)
        replies.send_animals(name, premises, minute, members, @records, send)
      }
    }
  } else {
    send(replies.refused(:unknown_trace))
  }

  @awaited = none
}

// Gives a turn to the next trace that isn't done, and returns its lines.
pub fn Session.take_turn(edit self) -> Text {
  // The lines are one trace's new events, under its own name, or just say that it has ended. The
  // other traces are left alone.
  claim if succeeds and (old self).has_work() {
    (any replies.events(name, events, _) returned lines {
      result == lines and @is_a_turn_after(old self, name, events)
    })
      or any replies.out_of_room(name) returned line {
        result == line and @is_an_end_after(old self, name)
      }
  }

  at = @next_with_work() else return ""
  @next_turn = at + 1
  free = @free_room()
  events = @traces.value_at(at).take_turn(free) catch OutOfRoom(_) {
    return @end(@traces.key_at(at))
  }

  if @free_room() < 0 { return @end(@traces.key_at(at)) }
  replies.events(@traces.key_at(at), events, @records)
}

fn Session.free_room(self) -> Int {
  var free = Int(@total_room)
  for _, open in @traces { free -= open.room_used() }

  free
}

// Closes a trace that has run out of room, and returns its last line.
fn Session.end(edit self, name: Str) -> Text {
  @traces.swap_remove(name)
  replies.out_of_room(name)
}

spec fn Session.is_an_end_after(self, before: Session, name: [u8]) -> Bool {
  any own, was in before.traces {
    own == name and not was.is_done() and not @traces.has(own) and @keeps_all_but(before, own)
  }
}

spec fn Session.keeps_all_but(self, before: Session, own: Text) -> Bool {
  every other: Text {
    other == own or identical(@traces.get(other), before.traces.get(other))
  }
}

spec fn Session.is_a_turn_after(self, before: Session, name: [u8], events: [Event]) -> Bool {
  any own, was in before.traces {
    own == name
      and not was.is_done()
      and @traces.get(own) is some(open)
      and open.ledger.told == was.ledger.told + events
      and open.search.cuts == was.search.cuts
      and @keeps_all_but(before, own)
  }
}

// Looks from `next_turn` to the end, and then from the start.
fn Session.next_with_work(self) -> Size? {
  claim if result is some(at) {
    at < @traces.size and not @traces.entry_list()[at].value.is_done()
  } else {
    not @has_work()
  }

  start = min(@next_turn, @traces.size)
  for at in start..@traces.size {
    if not @traces.value_at(at).is_done() { return at }
  }

  for at in 0..start {
    if not @traces.value_at(at).is_done() { return at }
  }

  none
}
