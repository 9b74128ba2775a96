// The traces that are open on one connection. They take turns, and share nothing but the records.
import ./records { Records }
import ./replies
import ./requests { Refusal, Request }
import ./trace { Trace }

const max_open_traces = 256

pub type Session { records: read Records, traces: Map<Text, Trace> = Map(), next_turn: Size = 0 }

pub fn Session.new(records: Records) -> Session { Session { records } }

pub fn Session.has_traces(self) -> Bool { not @traces.is_empty() }

pub fn Session.has_work(self) -> Bool { @traces.any((_, open) => not open.is_done()) }

// Returns the reply, or none if the client may be speaking some other protocol. One with a trace
// open isn't, and shouldn't lose its work to a typing mistake.
pub fn Session.answer(edit self, line: [u8]) -> Text? {
  {
    request = requests.parse(line, @records) else {
      if @has_traces() { fail Refusal.not_a_command }
      return none
    }

    @carry_out(request)
  } catch refusal {
    "refused {refusal.word}\n"
  }
}

fn Session.carry_out(edit self, request: Request) -> Text fails Refusal {
  match request {
    :records => replies.summary(@records)
    :history(animal) => replies.history(animal, @records)
    :trace(name, query, widest) => {
      if @traces.has(name) { fail Refusal.name_in_use }
      if @traces.size >= max_open_traces { fail Refusal.too_many_traces }
      @traces[name] = Trace(@records, query, widest)
      replies.started(name, query)
    }
    :widen(name, widest) => {
      edit open = @traces.get(name) else fail Refusal.unknown_trace
      if not open.widen_to(widest) { fail Refusal.bad_circles }
      "widened {name} {widest}\n"
    }
    :stop(name, animal) => {
      edit open = @traces.get(name) else fail Refusal.unknown_trace
      open.stop_at(animal)
      "stopped {name} {@records.animal_name(animal)}\n"
    }
    :close(name) => {
      _ = @traces.swap_remove(name) else fail Refusal.unknown_trace
      "closed {name}\n"
    }
  }
}

// Gives a turn to the next trace that isn't done, and returns its lines.
pub fn Session.take_turn(edit self) -> Text {
  for offset in 0..@traces.size {
    at = (@next_turn + offset) % @traces.size
    if @traces.value_at(at).is_done() { continue }
    @next_turn = at + 1
    events = @traces.value_at(at).take_turn()
    return replies.events(@traces.key_at(at), events, @records)
  }

  ""
}
