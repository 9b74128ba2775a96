// How a session's traces take turns and share its room, and how much memory they really use.
// src/officer.tests checks what their lines say.
import tasks
import ./minutes
import ./records

pub fn fits_its_room(session: Session) -> Bool { session.free_room() >= 0 }

// Everyone is born at the farm, so the second circle has them all.
fn crowd(count: Int) -> Text {
  rows = List.filled_by(count, animal => "a{animal},1970-01-01T00:00,,farm\n")
  "animal,time,from,to\n{rows.join("")}"
}

test "running traces take turns, also after one is closed" {
  loaded = records.load(crowd(1000))
  var session = Session(loaded)
  for name in ["a", "b", "c"] {
    _ = session.answer("trace {name} forward animal a0 1970-01-01 1970-01-01 1")
  }

  var speakers = ""
  for turn in 0..21 {
    if turn == 17 { expect session.answer("close b") == "closed b\n" }
    if session.take_turn().words().get(1) is some(name) { speakers.add(name) }
  }

  expect speakers == "abcabcabacac"
}

// The first word of each line that's still to come, and how many lines have it.
fn Session.count_lines(edit self) -> Map<Text, Int> {
  var counts = Map<Text, Int>()
  while @has_work() {
    for line in @take_turn().lines() { counts.increment(line.cut(' ').0) }
  }

  counts
}

test "contacts, gaps and drops that take several turns are each reported once" {
  rows = List.filled_by(450, animal => "a{animal},1970-01-01T00:09,market,farm\n")
  loaded = records.load("animal,time,from,to\n{rows.join("")}")
  var session = Session(loaded)
  _ = session.answer("trace t forward animal a0 1970-01-01 1970-01-01 1")
  expect session.count_lines() == Map.of_pairs([("contact", 450), ("gap", 450), ("done", 1)])
  _ = session.answer("stop t a0")
  expect session.count_lines() == Map.of_pairs([("dropped", 449), ("done", 1)])
}

// Where a move starts or ends. A birth is from nowhere, and a death is to nowhere.
type MoveEnd = nowhere | yard | farm

fn MoveEnd.cell(self) -> Str {
  if self is :nowhere { "" } else { @name }
}

// Each steer overlaps with the next at the yard, so every circle comes back there. The crowd all
// make one move before the steers come and one after, or none where the two ends are the same.
fn yard(steers: Int, crowd: Int, before: (MoveEnd, MoveEnd), after: (MoveEnd, MoveEnd)) -> Text {
  var csv = "animal,time,from,to\n"
  for steer in 0..steers {
    csv.add("steer{steer},{minutes.text(10 + 2 * steer)},,yard\n")
    csv.add("steer{steer},{minutes.text(13 + 2 * steer)},yard,\n")
  }

  for (minute, (from, to)) in [(0, before), (20 + 2 * steers, after)] {
    if from == to { continue }
    for cow in 0..crowd {
      csv.add("cow{cow},{minutes.text(minute)},{from.cell()},{to.cell()}\n")
    }
  }

  csv
}

test "a premises takes no more of a trace's memory for being in all of its circles" (
  is_forward: Bool,
  before: (MoveEnd, MoveEnd),
  after: (MoveEnd, MoveEnd),
) {
  steers = 100
  crowd = 1000
  loaded = records.load(yard(steers, crowd, before, after))
  start = if is_forward { "forward animal steer0" } else { "backward animal steer{steers - 1}" }
  window = "{minutes.text(10)} {minutes.text(10 + 2 * steers)}"
  counts = tasks.isolated(limits: tasks.Limits { memory: (steers + crowd) << 10 }, () => {
    var session = Session(loaded)
    _ = session.answer("trace t {start} {window} {steers}")
    session.count_lines()
  })

  expect counts["contact"] >= steers and counts["done"] == 1
}

// Sends a line, and returns the last one that comes once every trace has finished.
fn Session.last_line(edit self, request: Str) -> Text {
  var lines = @answer(request) else panic("it's a command")
  while @has_work() { lines.add(@take_turn()) }

  lines.lines().last() else panic("a command has a reply")
}

const from_a0 = "forward animal a0 1970-01-01 1970-01-01"

test "room is counted as README.md says, and a trace that just fits is done" {
  loaded = records.load(crowd(10))
  needed = 10 * (256 + 112) + 9 * 8
  (total, last) =
    each((needed, "done t 10 animals 0 gaps at-limit"), (needed - 1, "ended t out-of-room"))
  var session = Session(loaded, total)
  expect session.last_line("trace t {from_a0} 1") == last
}

test "a widen that runs out of room ends its own trace, and frees its name" {
  loaded = records.load(crowd(each(30, 100)))  // too many to report, or even to find
  var session = Session(loaded, 10_000)
  for request in ["trace s {from_a0} 0", "stop s a0", "trace t {from_a0} 0"] {
    _ = session.last_line(request)
  }

  expect session.last_line("widen t 1") == "ended t out-of-room"
  expect session.last_line("close t") == "refused unknown-trace"
  expect session.last_line("trace t {from_a0} 0") == "done t 1 animals 0 gaps at-limit"
  expect session.last_line("widen s 1") == "done s 1 animals 0 gaps exhausted"
}

test "a cut that there's no room for ends its own trace, and not the next to have a turn" {
  loaded = records.load(crowd(2))
  var session = Session(loaded, 2 * (256 + 112))
  for name in ["s", "t"] { _ = session.last_line("trace {name} {from_a0} 0") }

  _ = session.answer("widen s 0")
  (request, reply) = each(("stop t a1", "stopped t a1"), ("exclude t farm", "excluded t farm"))
  expect session.answer(request) == "{reply}\nended t out-of-room\n"
  expect session.count_lines() == Map.of_pairs([("done", 1)])
}

// The farm is two contacts from the calf by way of the bull, and three by the ox and the cow.
const two_ways = """
  calf,1970-01-01T00:00,,pen
  bull,1970-01-01T00:00,,pen
  ox,1970-01-01T00:00,,pen
  cow,1970-01-01T00:00,,shed
  ox,1970-01-01T00:01,pen,shed
  bull,1970-01-01T00:02,pen,farm
  cow,1970-01-01T00:03,shed,farm
  """

test "an animal whose other chain is too long is dropped, until the trace is widened" {
  loaded = records.load("{crowd(1)}{two_ways}\n")
  var session = Session(loaded)
  expect session.last_line("trace t forward animal calf 1970-01-01 1970-01-01 2")
    == "done t 5 animals 0 gaps at-limit"
  expect session.last_line("stop t bull") == "done t 4 animals 0 gaps at-limit"
  expect session.last_line("widen t 3") == "done t 5 animals 0 gaps at-limit"
}

test "a stop that makes chains longer can run out of room" {
  loaded = records.load("{crowd(1000)}{two_ways}\n")
  var session = Session(loaded, 1_000_000)
  expect session.last_line("trace t forward animal calf 1970-01-01 1970-01-01 3")
    == "done t 1004 animals 0 gaps exhausted"
  session.total_room -= session.free_room() - 1000
  expect session.answer("stop t bull") == "stopped t bull\n"
  counts = session.count_lines()
  expect counts.get("ended") == 1 and not counts.has("done") and not session.has_traces()
}

// What most of a trace's memory goes on.
type Growth = herd | herd_reached_sooner | long_chains | gaps | stays | dropped_herd | stops

// Records in which a trace of steer0 grows in that way.
fn Growth.csv(self, count: Int) -> Text {
  match self {
    :herd | :dropped_herd => yard(1, count, (:nowhere, :yard), (:yard, :yard))
    :long_chains => yard(150, 0, (:yard, :yard), (:yard, :yard))
    :gaps => yard(1, count, (:yard, :yard), (:yard, :nowhere))
    :stops => yard(1, count, (:nowhere, :farm), (:farm, :farm))
    :herd_reached_sooner => {
      // Each steer turns up at the farm a minute sooner than the one before it.
      rows = List.filled_by(100, steer => "steer{steer},{minutes.text(999 - steer)},,farm\n")
      yard(100, count, (:nowhere, :farm), (:farm, :farm)) + rows.join("")
    }
    :stays => {
      rows = List.filled_by(count, pen => "steer0,{minutes.text(pen)},pen{pen},pen{pen + 1}\n")
      "animal,time,from,to\n{rows.join("")}"
    }
  }
}

// Opens traces until one of them ends, and returns whether one did.
fn Session.fill(edit self, growth: Growth, count: Int) -> Bool {
  for at in 0..40 {
    _ = @answer("trace t{at} forward animal steer0 1970-01-01 1970-12-31 1000")
    if @count_lines().has("ended") { return true }
    if growth is :dropped_herd { _ = @answer("stop t{at} steer0") }
    if growth is :stops {
      for cow in 0..count {
        if @answer("stop t{at} cow{cow}")?.contains("ended") == true { return true }
      }
    }

    if @count_lines().has("ended") { return true }
  }

  false
}

// The limits are a 4,096th of the real ones. Each count is just past a power of two, where a map
// has the most to spare, and the larger is too much for even one circle.
test "however traces grow, a connection's room runs out before its memory does" {
  growth = each(Growth.all)
  count = each(1025, 16_385)
  loaded = records.load(growth.csv(count))
  has_ended = tasks.isolated(limits: tasks.Limits { memory: room.max_memory >> 12 }, () => {
    var session = Session(loaded, room.per_connection >> 12)
    session.fill(growth, count)
  })

  // Stays only take room while they're followed, and a dropped animal gives its room back.
  expect has_ended == not (count == 1025 and growth is :stays | :dropped_herd)
}

// The herd meets only the last of the steers, and then each cow goes to a pen of her own.
fn scattered_herd(steers: Int, count: Int) -> Text {
  rows = List.filled_by(count, cow => {
    "cow{cow},{minutes.text(10 + 2 * steers)},,yard\ncow{cow},{minutes.text(999)},yard,pen{cow}\n"
  })

  yard(steers, 0, (:yard, :yard), (:yard, :yard)) + rows.join("")
}

// Unlike a session, this doesn't word the chains, which would be most of the memory.
fn run_to_done(loaded: Records, widest: Int) -> Trace {
  request = requests.parse("trace t forward animal steer0 1970-01-01 1970-12-31 {widest}", loaded)
  some(:trace(_, query, circles)) = request else panic("it's a trace")
  var open = Trace(loaded, query, circles)
  while not open.is_done() { _ = open.take_turn(room.per_connection) }

  open
}

// Chains of 33 and 81 contacts are those whose memory is rounded up the most.
test "a trace that fills its room leaves the memory to list a premises for each animal" {
  steers = each(1, 33, 81)
  count = 32_769
  loaded = records.load(scattered_herd(steers, count))
  memory = run_to_done(loaded, steers).room_used() * room.max_memory / room.per_connection
  row_count = tasks.isolated(
    limits: tasks.Limits { memory },
    () => census.places(run_to_done(loaded, steers), loaded.end).size,
  )
  expect row_count == count + 1
}
