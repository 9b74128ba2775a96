// Plays an officer who runs several traces at once in a random world, and asks for lists and
// histories. Every line that comes back is checked against the model.
import random
import ./model { Question, World, number_in }
import ./records
import ./session { Session, fits_its_room }

// A chain's animals, and the premises of its meetings.
type Chain { animals: List<Int>, meetings: List<Int> }

// What the officer has asked of one trace, and has learned from its lines.
type Desk {
  question: Question,
  widest: Int,
  chains: Map<Int, Chain> = Map(),
  gaps: Set<Text> = Set(),
  is_done: Bool = false,
  has_ended: Bool = false,
}

const times_by_text = Map.of(model.times, time => (model.time_text(time), time))

fn minute(text: Str) -> Int {
  times_by_text.get(text) else panic("nothing happens at that time")
}

// The span has to hold `time`, and the records have to show the animal there for all of it.
fn check_stay(world: World, animal: Int, premises: Str, span: Str, time: Int) {
  [first, last] = span.split('/').map(end => minute(end)) else panic("a span has two ends")
  expect first <= time <= last
  for during in model.times_between(first, last) {
    expect world.place(animal, during) == number_in(premises)
  }
}

fn Desk.check_chain(self, world: World, links: [Str]) -> Chain {
  var animals = List<Int>(), meetings = List<Int>()
  var since = if @question.is_forward { @question.first } else { @question.last }
  for link in links {
    words = link.words().list()
    animal = number_in(words[0])
    time = minute(words[1])
    expect if @question.is_forward {
      since <= time <= @question.last
    } else {
      @question.first <= time <= since
    }

    match words[2..] {
      [] => {
        expect animals.is_empty() and not @question.is_herd and animal == @question.subject
      }
      ["at", premises, span] => {
        expect animals.is_empty() and @question.is_herd and number_in(premises) == @question.subject
        check_stay(world, animal, premises, span, time)
      }
      ["at", premises, span, "with", source, source_span] => {
        expect animals.last() == number_in(source) and not @question.stopped.has(number_in(source))
        expect not @question.excluded.has(number_in(premises))
        meetings.push(number_in(premises))
        check_stay(world, animal, premises, span, time)
        check_stay(world, number_in(source), premises, source_span, time)
      }
      else => panic("not a link")
    }

    expect not animals.has(animal)
    animals.push(animal)
    since = time
  }

  Chain { animals, meetings }
}

fn Desk.is_cut(self, chain: Chain) -> Bool {
  chain.animals[..chain.meetings.size].any(animal => @question.stopped.has(animal))
    or chain.meetings.any(premises => @question.excluded.has(premises))
}

// The officer has just the animals that the model finds, each by a shortest chain.
fn Desk.check_complete(self, world: World, count: Str, ending: Str) {
  circles = world.trace(@question, @widest + 1)
  expect @chains.keys().sorted() == circles[@widest].keys().sorted() and count == "{@chains.size}"
  for animal, chain in @chains {
    expect not @is_cut(chain)
    expect circles.find_where(reached => reached.has(animal)) == chain.meetings.size
  }

  // It's at its limit if the widest circle added anything, so that a wider one may too.
  is_growing = if @widest == 0 {
    not circles[0].is_empty()
  } else {
    circles[@widest] != circles[@widest - 1]
  }

  expect ending == if is_growing { "at-limit" } else { "exhausted" }
  if ending == "exhausted" { expect circles[@widest + 1] == circles[@widest] }
}

fn Desk.read(edit self, world: World, line: Str) {
  expect not @is_done and not @has_ended
  parts = line.split_text(" | ").list()
  match parts[0].words().list() {
    [kind, _, animal, "circle", circle] => {
      chain = @check_chain(world, parts[1..])
      expect chain.animals.last() == number_in(animal) and circle == "{chain.meetings.size}"
      if @chains.put(number_in(animal), chain) is some(replaced) {
        expect kind == "rerouted" and @is_cut(replaced)
      } else {
        expect kind == "contact"
      }
    }
    ["dropped", _, animal] => {
      expect @chains.swap_remove(number_in(animal)) is some(chain) and @is_cut(chain)
      expect not world.trace(@question, @widest)[@widest].has(number_in(animal))
    }
    ["gap", ..] => {
      gap = line.words().list()[2..].join(" ")
      expect @gaps.add(gap) and world.gaps(@question, @widest).has(gap)
    }
    ["done", _, count, "animals", gap_count, "gaps", ending] => {
      expect @gaps.has_all(world.gaps(@question, @widest)) and gap_count == "{@gaps.size}"
      @check_complete(world, count, ending)
      @is_done = true
    }
    ["ended", _, "out-of-room"] => @has_ended = true
    else => panic("not a line of a trace")
  }
}

fn Desk.request(self, name: Str) -> Text {
  direction = if @question.is_forward { "forward" } else { "backward" }
  subject = if @question.is_herd {
    "herd p{@question.subject}"
  } else {
    "animal a{@question.subject}"
  }

  window = "{model.time_text(@question.first)} {model.time_text(@question.last)}"
  "trace {name} {direction} {subject} {window} {@widest}"
}

fn Session.read_turn(edit self, world: World, edit desks: List<Desk>) {
  expect fits_its_room(self)  // Otherwise this turn's trace could end for another's growth.
  for line in @take_turn().lines() { desks[number_in(line.words().list()[1])].read(world, line) }
}

// Opens a trace of any question, and checks the reply.
fn Session.open_at_random(edit self, world: World, name: Str, edit rng: random.Rng) -> Desk {
  desk = Desk { question: world.random_question(edit rng), widest: rng.below(4) }
  expect @answer(desk.request(name))?.starts_with("started {name} ") == true
  desk
}

// Widens a trace by that many circles, and checks the reply.
fn Session.widen_by(edit self, name: Str, edit desk: Desk, circles: Int) {
  desk.is_done = false
  desk.widest += circles
  expect @answer("widen {name} {desk.widest}") == "widened {name} {desk.widest}\n"
}

// Stops any animal or excludes any premises, and checks the reply.
fn Session.cut_at_random(
  edit self,
  world: World,
  name: Str,
  edit desk: Desk,
  edit rng: random.Rng,
) {
  var request = "", confirmation = ""
  if rng.below(2) == 0 {
    animal = rng.below(model.animal_count)
    request = "stop {name} a{animal}"
    confirmation = "stopped {name} a{animal}\n"
    desk.question.stopped.add(animal)
  } else {
    premises = rng.below(model.premises_count)
    request = "exclude {name} p{premises}"
    confirmation = "excluded {name} p{premises}\n"
    is_own_herd = desk.question.is_herd and desk.question.subject == premises
    if is_own_herd or not world.has_premises(premises) {
      why = if is_own_herd { "own-herd" } else { "unknown-premises" }
      expect @answer(request) == "refused {why}\n"
      return
    }

    desk.question.excluded.add(premises)
  }

  desk.is_done = false
  reply = @answer(request) else panic("it's a command")
  expect reply.starts_with(confirmation)
  for line in reply.lines()[1..] { desk.read(world, line) }
}

// What's sent now of the list that's owed.
fn Session.list_text(edit self) -> Text {
  var lines = ""
  @send_list(piece => lines.add(piece))
  lines
}

// Asks for a list, which has to wait for its trace, and then count just what the officer holds.
fn Session.check_list(
  edit self,
  world: World,
  asked: Int?,
  edit desks: List<Desk>,
  edit rng: random.Rng,
) {
  at = rng.below(desks.size)
  place = rng.below(2 * model.premises_count)
  is_for_place = world.has_premises(place)
  var request: Text = if is_for_place { "animals t{at} p{place}" } else { "places t{at}" }
  time = asked else world.end()
  if asked is not none { request.add(" {model.time_text(time)}") }
  expect @answer(request) == ""
  while not desks[at].is_done and not desks[at].has_ended {
    expect @list_text() == "" and @owes_list()
    @read_turn(world, edit desks)
  }

  counts =
    desks[at].chains.filter_map((animal, chain) => world.count(animal, chain.meetings.size, time))
  expected: Text = if desks[at].has_ended {
    "refused unknown-trace\n"
  } else if is_for_place {
    world.animals_reply("t{at}", place, time, counts)
  } else {
    world.places_reply("t{at}", time, counts)
  }

  expect @list_text() == expected and not @owes_list()
}

// Asks for a list with a time and one without, in either order.
fn Session.check_lists(edit self, world: World, edit desks: List<Desk>, edit rng: random.Rng) {
  var times: List<Int?> = [model.random_time(model.times[0], world.end(), edit rng), none]
  rng.shuffle(edit times)
  for asked in times { @check_list(world, asked, edit desks, edit rng) }
}

test "traces agree with the model, whenever the officer steps in" (seed: u64) {
  var rng = random.new(seed), desks = List<Desk>()
  world = model.random_world(edit rng)
  loaded = records.load(world.csv(), world.transit_names())
  var session = Session(loaded)
  for at in 0..2 { desks.push(session.open_at_random(world, "t{at}", edit rng)) }

  for _ in 0..rng.below(12) {
    for _ in 0..rng.below(20) { session.read_turn(world, edit desks) }

    if rng.below(4) == 0 { session.check_lists(world, edit desks, edit rng) }
    at = rng.below(2)
    edit desk = desks[at]
    choice = rng.below(9)
    if choice == 0 {
      expect session.answer("close t{at}") == "closed t{at}\n"
      desk = session.open_at_random(world, "t{at}", edit rng)
    } else if choice <= 2 {
      session.widen_by("t{at}", edit desk, rng.below(3))
    } else {
      session.cut_at_random(world, "t{at}", edit desk, edit rng)
      expect not desk.has_ended
    }
  }

  while session.has_work() { session.read_turn(world, edit desks) }

  expect desks.all(desk => desk.is_done)
}

test "in a small room, each trace either agrees with the model or says that it ended" (seed: u64) {
  var rng = random.new(seed), desks = List<Desk>()
  world = model.random_world(edit rng)
  loaded = records.load(world.csv(), world.transit_names())
  var session = Session(loaded, rng.below(30_000))
  for _ in 0..12 {
    at = rng.below(desks.size + 1)
    if at == desks.size {
      desks.push(session.open_at_random(world, "t{at}", edit rng))
    } else if desks[at].has_ended {
      expect session.answer("widen t{at} 9") == "refused unknown-trace\n"
    } else if rng.below(2) == 0 {
      session.widen_by("t{at}", edit desks[at], 1)
    } else {
      session.cut_at_random(world, "t{at}", edit desks[at], edit rng)
    }

    if rng.below(4) == 0 { session.check_lists(world, edit desks, edit rng) }
    for _ in 0..rng.below(20) { session.read_turn(world, edit desks) }
  }

  while session.has_work() { session.read_turn(world, edit desks) }

  expect desks.all(desk => desk.is_done or desk.has_ended)
}

test "each animal's history has just the minutes and the breaks that the model finds" (seed: u64) {
  var rng = random.new(seed)
  world = model.random_world(edit rng)
  loaded = records.load(world.csv(), world.transit_names())
  var session = Session(loaded)
  for animal in 0..model.animal_count {
    reply = session.answer("history a{animal}") else panic("it's a command")
    var places = Map<Int, Int>(), stay_count = 0, gaps = List<Text>()
    for line in reply.lines()[1..] {
      if line.strip_prefix("history-gap ") is some(gap) {
        gaps.push(gap)
        continue
      }

      ["history-stay", name, premises, span] = line.words().list() else panic("not a stay")
      [first, last] = span.split('/').map(end => minute(end)) else panic("a span has two ends")
      expect number_in(name) == animal
      for during in model.times_between(first, last) {
        expect places.put(during, number_in(premises)) is none
      }

      stay_count += 1
    }

    for during in model.times { expect places.get(during) == world.place(animal, during) }

    breaks = world.breaks().filter(each => each.animal == animal)
    expect gaps.sorted() == breaks.map(each => each.gap_text()).sorted()
    expect reply.starts_with("history a{animal} {stay_count} stays {gaps.size} gaps\n")
  }
}
