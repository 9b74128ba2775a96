// Plays an officer who runs two traces at once in a random world, and checks every line that comes
// back against the model.
import random
import tasks
import ./minutes
import ./model { Question, World, number_in }
import ./records

// A chain's animals, and the premises of its meetings.
type Chain { animals: List<Int>, meetings: List<Int> }

// What the officer has asked of one trace, and has learned from its lines.
type Desk {
  question: Question,
  widest: Int,
  chains: Map<Int, Chain> = Map(),
  gaps: Set<Text> = Set(),
  is_done: Bool = false,
  has_ended: Bool = false,
}

const times_by_text = Map.of(model.times, time => (model.time_text(time), time))

fn minute(text: Str) -> Int {
  times_by_text.get(text) else panic("nothing happens at that time")
}

// The span has to hold `time`, and the records have to show the animal there for all of it.
fn check_stay(world: World, animal: Int, premises: Str, span: Str, time: Int) {
  [first, last] = span.split('/').map(end => minute(end)) else panic("a span has two ends")
  expect first <= time <= last
  for during in model.times_between(first, last) {
    expect world.place(animal, during) == number_in(premises)
  }
}

fn Desk.check_chain(self, world: World, links: [Str]) -> Chain {
  var animals = List<Int>(), meetings = List<Int>()
  var since = if @question.is_forward { @question.first } else { @question.last }
  for link in links {
    words = link.words().list()
    animal = number_in(words[0])
    time = minute(words[1])
    expect if @question.is_forward {
      since <= time <= @question.last
    } else {
      @question.first <= time <= since
    }

    match words[2..] {
      [] => {
        expect animals.is_empty() and not @question.is_herd and animal == @question.subject
      }
      ["at", premises, span] => {
        expect animals.is_empty() and @question.is_herd and number_in(premises) == @question.subject
        check_stay(world, animal, premises, span, time)
      }
      ["at", premises, span, "with", source, source_span] => {
        expect animals.last() == number_in(source) and not @question.stopped.has(number_in(source))
        expect not @question.excluded.has(number_in(premises))
        meetings.push(number_in(premises))
        check_stay(world, animal, premises, span, time)
        check_stay(world, number_in(source), premises, source_span, time)
      }
      else => panic("not a link")
    }

    expect not animals.has(animal)
    animals.push(animal)
    since = time
  }

  Chain { animals, meetings }
}

fn Desk.is_cut(self, chain: Chain) -> Bool {
  chain.animals[..chain.meetings.size].any(animal => @question.stopped.has(animal))
    or chain.meetings.any(premises => @question.excluded.has(premises))
}

// The officer has just the animals that the model finds, each by a shortest chain.
fn Desk.check_complete(self, world: World, count: Str, ending: Str) {
  circles = world.trace(@question, @widest + 1)
  expect @chains.keys().sorted() == circles[@widest].keys().sorted() and count == "{@chains.size}"
  for animal, chain in @chains {
    expect not @is_cut(chain)
    expect circles.find_where(reached => reached.has(animal)) == chain.meetings.size
  }

  // It's at its limit if the widest circle added anything, so that a wider one may too.
  is_growing = if @widest == 0 {
    not circles[0].is_empty()
  } else {
    circles[@widest] != circles[@widest - 1]
  }

  expect ending == if is_growing { "at-limit" } else { "exhausted" }
  if ending == "exhausted" { expect circles[@widest + 1] == circles[@widest] }
}

fn Desk.read(edit self, world: World, line: Str) {
  expect not @is_done and not @has_ended
  parts = line.split_text(" | ").list()
  match parts[0].words().list() {
    [kind, _, animal, "circle", circle] => {
      chain = @check_chain(world, parts[1..])
      expect chain.animals.last() == number_in(animal) and circle == "{chain.meetings.size}"
      if @chains.put(number_in(animal), chain) is some(replaced) {
        expect kind == "rerouted" and @is_cut(replaced)
      } else {
        expect kind == "contact"
      }
    }
    ["dropped", _, animal] => {
      expect @chains.swap_remove(number_in(animal)) is some(chain) and @is_cut(chain)
      expect not world.trace(@question, @widest)[@widest].has(number_in(animal))
    }
    ["gap", ..] => {
      gap = line.words().list()[2..].join(" ")
      expect @gaps.add(gap) and world.gaps(@question, @widest).has(gap)
    }
    ["done", _, count, "animals", gap_count, "gaps", ending] => {
      expect @gaps.has_all(world.gaps(@question, @widest)) and gap_count == "{@gaps.size}"
      @check_complete(world, count, ending)
      @is_done = true
    }
    ["ended", _, "out-of-room"] => @has_ended = true
    else => panic("not a line of a trace")
  }
}

fn Desk.request(self, name: Str) -> Text {
  direction = if @question.is_forward { "forward" } else { "backward" }
  subject = if @question.is_herd {
    "herd p{@question.subject}"
  } else {
    "animal a{@question.subject}"
  }

  window = "{model.time_text(@question.first)} {model.time_text(@question.last)}"
  "trace {name} {direction} {subject} {window} {@widest}"
}

fn Session.read_turn(edit self, world: World, edit desks: List<Desk>) {
  expect @free_room() >= 0  // Otherwise this turn's trace could end for another's growth.
  for line in @take_turn().lines() { desks[number_in(line.words().list()[1])].read(world, line) }
}

// Opens a trace of any question, and checks the reply.
fn Session.open_at_random(edit self, world: World, name: Str, edit rng: random.Rng) -> Desk {
  desk = Desk { question: world.random_question(edit rng), widest: rng.below(4) }
  expect @answer(desk.request(name))?.starts_with("started {name} ") == true
  desk
}

// Widens a trace by that many circles, and checks the reply.
fn Session.widen_by(edit self, name: Str, edit desk: Desk, circles: Int) {
  desk.is_done = false
  desk.widest += circles
  expect @answer("widen {name} {desk.widest}") == "widened {name} {desk.widest}\n"
}

// Stops any animal or excludes any premises, and checks the reply.
fn Session.cut_at_random(
  edit self,
  world: World,
  name: Str,
  edit desk: Desk,
  edit rng: random.Rng,
) {
  var request = "", confirmation = ""
  if rng.below(2) == 0 {
    animal = rng.below(model.animal_count)
    request = "stop {name} a{animal}"
    confirmation = "stopped {name} a{animal}\n"
    desk.question.stopped.add(animal)
  } else {
    premises = rng.below(model.premises_count)
    request = "exclude {name} p{premises}"
    confirmation = "excluded {name} p{premises}\n"
    is_own_herd = desk.question.is_herd and desk.question.subject == premises
    if is_own_herd or not world.has_premises(premises) {
      why = if is_own_herd { "own-herd" } else { "unknown-premises" }
      expect @answer(request) == "refused {why}\n"
      return
    }

    desk.question.excluded.add(premises)
  }

  desk.is_done = false
  reply = @answer(request) else panic("it's a command")
  expect reply.starts_with(confirmation)
  for line in reply.lines()[1..] { desk.read(world, line) }
}

// What's sent now of the list that's owed.
fn Session.list_text(edit self) -> Text {
  var lines = ""
  @send_list(piece => lines.add(piece))
  lines
}

// Asks for a list, which has to wait for its trace, and then count just what the officer holds.
fn Session.check_list(
  edit self,
  world: World,
  asked: Int?,
  edit desks: List<Desk>,
  edit rng: random.Rng,
) {
  at = rng.below(desks.size)
  place = rng.below(2 * model.premises_count)
  is_for_place = world.has_premises(place)
  var request: Text = if is_for_place { "animals t{at} p{place}" } else { "places t{at}" }
  time = asked else world.end()
  if asked is not none { request.add(" {model.time_text(time)}") }
  expect @answer(request) == ""
  while not desks[at].is_done and not desks[at].has_ended {
    expect @list_text() == "" and @owes_list()
    @read_turn(world, edit desks)
  }

  counts =
    desks[at].chains.filter_map((animal, chain) => world.count(animal, chain.meetings.size, time))
  expected: Text = if desks[at].has_ended {
    "refused unknown-trace\n"
  } else if is_for_place {
    world.animals_reply("t{at}", place, time, counts)
  } else {
    world.places_reply("t{at}", time, counts)
  }

  expect @list_text() == expected and not @owes_list()
}

// Asks for a list with a time and one without, in either order.
fn Session.check_lists(edit self, world: World, edit desks: List<Desk>, edit rng: random.Rng) {
  var times: List<Int?> = [model.random_time(model.times[0], world.end(), edit rng), none]
  rng.shuffle(edit times)
  for asked in times { @check_list(world, asked, edit desks, edit rng) }
}

test "traces agree with the model, whenever the officer steps in" (seed: u64) {
  var rng = random.new(seed), desks = List<Desk>()
  world = model.random_world(edit rng)
  loaded = records.load(world.csv(), world.transit_names())
  var session = Session(loaded)
  for at in 0..2 { desks.push(session.open_at_random(world, "t{at}", edit rng)) }

  for _ in 0..rng.below(12) {
    for _ in 0..rng.below(20) { session.read_turn(world, edit desks) }

    if rng.below(4) == 0 { session.check_lists(world, edit desks, edit rng) }
    at = rng.below(2)
    edit desk = desks[at]
    choice = rng.below(9)
    if choice == 0 {
      expect session.answer("close t{at}") == "closed t{at}\n"
      desk = session.open_at_random(world, "t{at}", edit rng)
    } else if choice <= 2 {
      session.widen_by("t{at}", edit desk, rng.below(3))
    } else {
      session.cut_at_random(world, "t{at}", edit desk, edit rng)
      expect not desk.has_ended
    }
  }

  while session.has_work() { session.read_turn(world, edit desks) }

  expect desks.all(desk => desk.is_done)
}

test "in a small room, each trace either agrees with the model or says that it ended" (seed: u64) {
  var rng = random.new(seed), desks = List<Desk>()
  world = model.random_world(edit rng)
  loaded = records.load(world.csv(), world.transit_names())
  var session = Session(loaded, rng.below(30_000))
  for _ in 0..12 {
    at = rng.below(desks.size + 1)
    if at == desks.size {
      desks.push(session.open_at_random(world, "t{at}", edit rng))
    } else if desks[at].has_ended {
      expect session.answer("widen t{at} 9") == "refused unknown-trace\n"
    } else if rng.below(2) == 0 {
      session.widen_by("t{at}", edit desks[at], 1)
    } else {
      session.cut_at_random(world, "t{at}", edit desks[at], edit rng)
    }

    if rng.below(4) == 0 { session.check_lists(world, edit desks, edit rng) }
    for _ in 0..rng.below(20) { session.read_turn(world, edit desks) }
  }

  while session.has_work() { session.read_turn(world, edit desks) }

  expect desks.all(desk => desk.is_done or desk.has_ended)
}

test "each animal's history has just the minutes and the breaks that the model finds" (seed: u64) {
  var rng = random.new(seed)
  world = model.random_world(edit rng)
  loaded = records.load(world.csv(), world.transit_names())
  var session = Session(loaded)
  for animal in 0..model.animal_count {
    reply = session.answer("history a{animal}") else panic("it's a command")
    var places = Map<Int, Int>(), stay_count = 0, gaps = List<Text>()
    for line in reply.lines()[1..] {
      if line.strip_prefix("history-gap ") is some(gap) {
        gaps.push(gap)
        continue
      }

      ["history-stay", name, premises, span] = line.words().list() else panic("not a stay")
      [first, last] = span.split('/').map(end => minute(end)) else panic("a span has two ends")
      expect number_in(name) == animal
      for during in model.times_between(first, last) {
        expect places.put(during, number_in(premises)) is none
      }

      stay_count += 1
    }

    for during in model.times { expect places.get(during) == world.place(animal, during) }

    breaks = world.breaks().filter(each => each.animal == animal)
    expect gaps.sorted() == breaks.map(each => each.gap_text()).sorted()
    expect reply.starts_with("history a{animal} {stay_count} stays {gaps.size} gaps\n")
  }
}

// Everyone is born at the farm, so the second circle has them all.
fn crowd(count: Int) -> Text {
  rows = List.filled_by(count, animal => "a{animal},1970-01-01T00:00,,farm\n")
  "animal,time,from,to\n{rows.join("")}"
}

test "running traces take turns, also after one is closed" {
  loaded = records.load(crowd(1000))
  var session = Session(loaded)
  for name in ["a", "b", "c"] {
    _ = session.answer("trace {name} forward animal a0 1970-01-01 1970-01-01 1")
  }

  var speakers = ""
  for turn in 0..21 {
    if turn == 17 { expect session.answer("close b") == "closed b\n" }
    if session.take_turn().words().get(1) is some(name) { speakers.add(name) }
  }

  expect speakers == "abcabcabacac"
}

// The first word of each line that's still to come, and how many lines have it.
fn Session.count_lines(edit self) -> Map<Text, Int> {
  var counts = Map<Text, Int>()
  while @has_work() {
    for line in @take_turn().lines() { counts.increment(line.cut(' ').0) }
  }

  counts
}

test "contacts, gaps and drops that take several turns are each reported once" {
  rows = List.filled_by(450, animal => "a{animal},1970-01-01T00:09,market,farm\n")
  loaded = records.load("animal,time,from,to\n{rows.join("")}")
  var session = Session(loaded)
  _ = session.answer("trace t forward animal a0 1970-01-01 1970-01-01 1")
  expect session.count_lines() == Map.of_pairs([("contact", 450), ("gap", 450), ("done", 1)])
  _ = session.answer("stop t a0")
  expect session.count_lines() == Map.of_pairs([("dropped", 449), ("done", 1)])
}

// Where a move starts or ends. A birth is from nowhere, and a death is to nowhere.
type MoveEnd = nowhere | yard | farm

fn MoveEnd.cell(self) -> Str {
  if self is :nowhere { "" } else { @name }
}

// Each steer overlaps with the next at the yard, so every circle comes back there. The crowd all
// make one move before the steers come and one after, or none where the two ends are the same.
fn yard(steers: Int, crowd: Int, before: (MoveEnd, MoveEnd), after: (MoveEnd, MoveEnd)) -> Text {
  var csv = "animal,time,from,to\n"
  for steer in 0..steers {
    csv.add("steer{steer},{minutes.text(10 + 2 * steer)},,yard\n")
    csv.add("steer{steer},{minutes.text(13 + 2 * steer)},yard,\n")
  }

  for (minute, (from, to)) in [(0, before), (20 + 2 * steers, after)] {
    if from == to { continue }
    for cow in 0..crowd {
      csv.add("cow{cow},{minutes.text(minute)},{from.cell()},{to.cell()}\n")
    }
  }

  csv
}

test "a premises takes no more of a trace's memory for being in all of its circles" (
  is_forward: Bool,
  before: (MoveEnd, MoveEnd),
  after: (MoveEnd, MoveEnd),
) {
  steers = 100
  crowd = 1000
  loaded = records.load(yard(steers, crowd, before, after))
  start = if is_forward { "forward animal steer0" } else { "backward animal steer{steers - 1}" }
  window = "{minutes.text(10)} {minutes.text(10 + 2 * steers)}"
  counts = tasks.isolated(limits: tasks.Limits { memory: (steers + crowd) << 10 }, () => {
    var session = Session(loaded)
    _ = session.answer("trace t {start} {window} {steers}")
    session.count_lines()
  })

  expect counts["contact"] >= steers and counts["done"] == 1
}

// Sends a line, and returns the last one that comes once every trace has finished.
fn Session.last_line(edit self, request: Str) -> Text {
  var lines = @answer(request) else panic("it's a command")
  while @has_work() { lines.add(@take_turn()) }

  lines.lines().last() else panic("a command has a reply")
}

const from_a0 = "forward animal a0 1970-01-01 1970-01-01"

test "room is counted as README.md says, and a trace that just fits is done" {
  loaded = records.load(crowd(10))
  needed = 10 * (256 + 112) + 9 * 8
  (total, last) =
    each((needed, "done t 10 animals 0 gaps at-limit"), (needed - 1, "ended t out-of-room"))
  var session = Session(loaded, total)
  expect session.last_line("trace t {from_a0} 1") == last
}

test "a widen that runs out of room ends its own trace, and frees its name" {
  loaded = records.load(crowd(each(30, 100)))  // too many to report, or even to find
  var session = Session(loaded, 10_000)
  for request in ["trace s {from_a0} 0", "stop s a0", "trace t {from_a0} 0"] {
    _ = session.last_line(request)
  }

  expect session.last_line("widen t 1") == "ended t out-of-room"
  expect session.last_line("close t") == "refused unknown-trace"
  expect session.last_line("trace t {from_a0} 0") == "done t 1 animals 0 gaps at-limit"
  expect session.last_line("widen s 1") == "done s 1 animals 0 gaps exhausted"
}

test "a cut that there's no room for ends its own trace, and not the next to have a turn" {
  loaded = records.load(crowd(2))
  var session = Session(loaded, 2 * (256 + 112))
  for name in ["s", "t"] { _ = session.last_line("trace {name} {from_a0} 0") }

  _ = session.answer("widen s 0")
  (request, reply) = each(("stop t a1", "stopped t a1"), ("exclude t farm", "excluded t farm"))
  expect session.answer(request) == "{reply}\nended t out-of-room\n"
  expect session.count_lines() == Map.of_pairs([("done", 1)])
}

// The farm is two contacts from the calf by way of the bull, and three by the ox and the cow.
const two_ways = """
  calf,1970-01-01T00:00,,pen
  bull,1970-01-01T00:00,,pen
  ox,1970-01-01T00:00,,pen
  cow,1970-01-01T00:00,,shed
  ox,1970-01-01T00:01,pen,shed
  bull,1970-01-01T00:02,pen,farm
  cow,1970-01-01T00:03,shed,farm
  """

test "an animal whose other chain is too long is dropped, until the trace is widened" {
  loaded = records.load("{crowd(1)}{two_ways}\n")
  var session = Session(loaded)
  expect session.last_line("trace t forward animal calf 1970-01-01 1970-01-01 2")
    == "done t 5 animals 0 gaps at-limit"
  expect session.last_line("stop t bull") == "done t 4 animals 0 gaps at-limit"
  expect session.last_line("widen t 3") == "done t 5 animals 0 gaps at-limit"
}

test "a stop that makes chains longer can run out of room" {
  loaded = records.load("{crowd(1000)}{two_ways}\n")
  var session = Session(loaded, 1_000_000)
  expect session.last_line("trace t forward animal calf 1970-01-01 1970-01-01 3")
    == "done t 1004 animals 0 gaps exhausted"
  session.total_room -= session.free_room() - 1000
  expect session.answer("stop t bull") == "stopped t bull\n"
  counts = session.count_lines()
  expect counts.get("ended") == 1 and not counts.has("done") and not session.has_traces()
}

// What most of a trace's memory goes on.
type Growth = herd | herd_reached_sooner | long_chains | gaps | stays | dropped_herd | stops

// Records in which a trace of steer0 grows in that way.
fn Growth.csv(self, count: Int) -> Text {
  match self {
    :herd | :dropped_herd => yard(1, count, (:nowhere, :yard), (:yard, :yard))
    :long_chains => yard(150, 0, (:yard, :yard), (:yard, :yard))
    :gaps => yard(1, count, (:yard, :yard), (:yard, :nowhere))
    :stops => yard(1, count, (:nowhere, :farm), (:farm, :farm))
    :herd_reached_sooner => {
      // Each steer turns up at the farm a minute sooner than the one before it.
      rows = List.filled_by(100, steer => "steer{steer},{minutes.text(999 - steer)},,farm\n")
      yard(100, count, (:nowhere, :farm), (:farm, :farm)) + rows.join("")
    }
    :stays => {
      rows = List.filled_by(count, pen => "steer0,{minutes.text(pen)},pen{pen},pen{pen + 1}\n")
      "animal,time,from,to\n{rows.join("")}"
    }
  }
}

// Opens traces until one of them ends, and returns whether one did.
fn Session.fill(edit self, growth: Growth, count: Int) -> Bool {
  for at in 0..40 {
    _ = @answer("trace t{at} forward animal steer0 1970-01-01 1970-12-31 1000")
    if @count_lines().has("ended") { return true }
    if growth is :dropped_herd { _ = @answer("stop t{at} steer0") }
    if growth is :stops {
      for cow in 0..count {
        if @answer("stop t{at} cow{cow}")?.contains("ended") == true { return true }
      }
    }

    if @count_lines().has("ended") { return true }
  }

  false
}

// The limits are a 4,096th of the real ones. Each count is just past a power of two, where a map
// has the most to spare, and the larger is too much for even one circle.
test "however traces grow, a connection's room runs out before its memory does" {
  growth = each(Growth.all)
  count = each(1025, 16_385)
  loaded = records.load(growth.csv(count))
  has_ended = tasks.isolated(limits: tasks.Limits { memory: room.max_memory >> 12 }, () => {
    var session = Session(loaded, room.per_connection >> 12)
    session.fill(growth, count)
  })

  // Stays only take room while they're followed, and a dropped animal gives its room back.
  expect has_ended == not (count == 1025 and growth is :stays | :dropped_herd)
}

// The herd meets only the last of the steers, and then each cow goes to a pen of her own.
fn scattered_herd(steers: Int, count: Int) -> Text {
  rows = List.filled_by(count, cow => {
    "cow{cow},{minutes.text(10 + 2 * steers)},,yard\ncow{cow},{minutes.text(999)},yard,pen{cow}\n"
  })

  yard(steers, 0, (:yard, :yard), (:yard, :yard)) + rows.join("")
}

// Unlike a session, this doesn't word the chains, which would be most of the memory.
fn run_to_done(loaded: Records, widest: Int) -> Trace {
  request = requests.parse("trace t forward animal steer0 1970-01-01 1970-12-31 {widest}", loaded)
  some(:trace(_, query, circles)) = request else panic("it's a trace")
  var open = Trace(loaded, query, circles)
  while not open.is_done() { _ = open.take_turn(room.per_connection) }

  open
}

// Chains of 33 and 81 contacts are those whose memory is rounded up the most.
test "a trace that fills its room leaves the memory to list a premises for each animal" {
  steers = each(1, 33, 81)
  count = 32_769
  loaded = records.load(scattered_herd(steers, count))
  memory = run_to_done(loaded, steers).room_used() * room.max_memory / room.per_connection
  listed = tasks.isolated(
    limits: tasks.Limits { memory },
    () => census.places(run_to_done(loaded, steers), loaded.end).size,
  )
  expect listed == count + 1
}
