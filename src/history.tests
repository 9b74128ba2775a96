const cow = AnimalId(0)
const farm = PremisesId(0)
const market = PremisesId(1)
const abattoir = PremisesId(2)

fn stay(premises: PremisesId, first: Minute, last: Minute) -> Stay {
  Stay { animal: cow, premises, span: Span { first, last } }
}

test "moves that join up give whole stays, and the last lasts until the records end" {
  birth = Move { time: 10, from: none, to: farm }
  sale = Move { time: 20, from: farm, to: market }
  history = rebuild(cow, [birth, sale], 99, Set())
  expect history
    == History { stays: [stay(farm, 10, 19), stay(market, 20, 99)], moves: [birth, sale] }
}

test "a death ends the last stay, and isn't a gap" {
  birth = Move { time: 10, from: none, to: farm }
  death = Move { time: 11, from: farm, to: none }
  history = rebuild(cow, [birth, death], 99, Set())
  expect history == History { stays: [stay(farm, 10, 10)], moves: [birth, death] }
}

test "a missing move is a gap, and neither stay is stretched across it" {
  birth = Move { time: 10, from: none, to: farm }
  sale = Move { time: 50, from: market, to: abattoir }
  history = rebuild(cow, [birth, sale], 50, Set())
  expect history.stays == [stay(farm, 10, 10), stay(market, 49, 49), stay(abattoir, 50, 50)]
  expect history.gaps == [Gap { animal: cow, earlier: birth, later: sale }]
}

test "with no birth, all the time before the first move is a gap" {
  sale = Move { time: 50, from: farm, to: market }
  history = rebuild(cow, [sale], 60, Set())
  expect history.stays == [stay(farm, 49, 49), stay(market, 50, 60)]
  expect history.gaps == [Gap { animal: cow, earlier: none, later: sale }]
}

test "a move after a death, or a second birth, is a gap" {
  birth = Move { time: 10, from: none, to: farm }
  death = Move { time: 20, from: farm, to: none }
  later = Move { time: 30, from: each(none, farm), to: market }
  expect rebuild(cow, [birth, death, later], 40, Set()).gaps
    == [Gap { animal: cow, earlier: death, later }]
}

test "a last move to a transit premises, even a birth, gives one minute there and then a gap" {
  arrival = Move { time: 20, from: each(none, farm), to: market }
  history = rebuild(cow, [arrival], each(20, 99), Set.of([market]))
  expect history.stays.last() == stay(market, 20, 20)
  expect history.gaps.last() == Gap { animal: cow, earlier: arrival, later: none }
}

test "a death at a transit premises ends a whole stay, and isn't a gap" {
  birth = Move { time: 10, from: none, to: farm }
  sale = Move { time: 20, from: farm, to: abattoir }
  death = Move { time: 30, from: abattoir, to: none }
  expect rebuild(cow, [birth, sale, death], 99, Set.of([abattoir]))
    == History { stays: [stay(farm, 10, 19), stay(abattoir, 20, 29)], moves: [birth, sale, death] }
}

test "over seven days at a transit premises is a gap, even from a birth or until a death" {
  arrival = Move { time: 20, from: each(none, farm), to: market }
  departure = Move { time: 10_101, from: market, to: each(none, farm) }
  history = rebuild(cow, [arrival, departure], 10_101, Set.of([market]))
  expect history.stays.filter(own => own.premises == market)
    == [stay(market, 20, 20), stay(market, 10_100, 10_100)]
  expect history.gaps.last() == Gap { animal: cow, earlier: arrival, later: departure }
  expect rebuild(cow, [arrival, departure], 10_101, Set()).stays.has(stay(market, 20, 10_100))
}
