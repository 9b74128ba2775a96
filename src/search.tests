import random
import ./chains { Subject }
import ./minutes { Span }
import ./model { number_in }
import ./records

fn query_for(question: model.Question, records: Records) -> Query {
  subject: Subject = if question.is_herd {
    :herd(records.find_premises("p{question.subject}") else panic("it's in a move"))
  } else {
    :animal(records.find_animal("a{question.subject}") else panic("it's in a move"))
  }

  window = Span { first: question.first, last: question.last }
  Query { direction: if question.is_forward { :forward } else { :backward }, subject, window }
}

test "each circle reaches the animals that the model does, as soon as it does" (seed: u64) {
  var rng = random.new(seed)
  world = model.random_world(edit rng)
  question = world.random_question(edit rng)
  loaded = records.load(world.csv(), world.transit_names())
  var search = Search(loaded, query_for(question, loaded))
  for expected in world.trace(question, 5) {
    _ = search.widen(room.per_connection)
    expect Map.of_pairs(
      search.soonest.map((animal, time) => (number_in(loaded.animal_name(animal)), time))
    ) == expected
  }
}

// The carrier meets b late, and c meets b early, in time for b to meet d.
const shortcut = """
  animal,time,from,to
  carrier,1970-01-01T00:00,,p1
  c,1970-01-01T00:00,,p1
  b,1970-01-01T00:00,,p2
  d,1970-01-01T00:00,,p3
  c,1970-01-01T00:10,p1,p2
  b,1970-01-01T00:20,p2,p3
  b,1970-01-01T00:30,p3,p1
  """

test "an animal that a longer chain reaches sooner is followed again" {
  loaded = records.load("{shortcut}\n")
  var search = Search(loaded, Query {
    direction: :forward,
    subject: :animal(AnimalId(0)),
    window: Span { first: 0, last: 59 },
  })

  for _ in 0..=4 { _ = search.widen(room.per_connection) }

  chain = search.chain(3, AnimalId(3)).map(link => (loaded.animal_name(link.animal), link.time))
  expect chain == [("carrier", 0), ("c", 0), ("b", 10), ("d", 20)]
  expect search.circles[1].links[AnimalId(2)].time == 30 and search.is_exhausted()
}
