// What `places` and `animals` list, and when they're answered.
import tasks
import server/scenarios
import ../main { ask, with_market_listed, with_server }
import ./samples { bella_in_march, rose_and_moss, sample, trace_market }

fn with_bella_traced(scenario: fn()) {
  with_market_listed(rose_and_moss, () => {
    _ = ask("a", "trace t {bella_in_march} 5")
    scenario()
  })
}

test "places has stopped animals and excluded premises, but no dropped animals" with scenarios {
  with_market_listed(rose_and_moss, () => {
    for request in [
      "trace t {bella_in_march} 5",
      "exclude t town-market",
      "exclude t moor-farm",
      "stop t daisy",
    ] {
      _ = ask("a", request)
    }

    expect ask("a", "places t") == [
      "places t 2 premises 3 animals at 2026-04-30T12:00",
      "place t vale-farm circle 0 1 present 1 dead 0 unknown",
      "place t moor-farm circle 1 1 present 0 dead 0 unknown",
    ]
  })
}

test "the animals under a premises are listed, each in the circle that's now held" with scenarios {
  with_bella_traced(() => {
    expect ask("a", "animals t hill-farm") == ["animals t hill-farm 0 animals at 2026-04-30T12:00"]
    expect ask("a", "animals t vale-farm") == [
      "animals t vale-farm 2 animals at 2026-04-30T12:00",
      "animal t bella circle 0 present since 2026-03-02T15:00",
      "animal t hazel circle 1 dead since 2026-04-30T12:00",
    ]
    expect ask("a", "exclude t town-market\nanimals t moor-farm").last_items(5) == [
      "done t 5 animals 1 gaps exhausted",
      "animals t moor-farm 3 animals at 2026-04-30T12:00",
      "animal t daisy circle 1 present since 2026-03-20T11:00",
      "animal t clover circle 2 present since 2026-03-02T16:00",
      "animal t fern circle 2 present since 2026-01-08T06:00",
    ]
  })
}

test "officers who trace at once, under one name, each count after their own exclusion"
    with scenarios {
  with_market_listed(rose_and_moss, () => {
    lasts = simulate(only: [], () => {
      tasks.map(["glen-farm", "town-market", "moor-farm"], premises => {
        ask(premises, "trace t {bella_in_march} 5\nexclude t {premises}\nplaces t").last() else ""
      })
    })

    expect lasts == [
      "place t glen-farm circle 2 1 present 0 dead 0 unknown",
      "place t moor-farm circle 1 3 present 0 dead 0 unknown",
      "place t moor-farm circle 1 2 present 0 dead 0 unknown",
    ]
  })
}

test "an animal that was left at a listed market is counted there as unknown" with scenarios {
  with_market_listed(rose_and_moss, () => {
    _ = ask("a", trace_market)
    expect ask("a", "places v") == [
      "places v 3 premises 3 animals at 2026-04-30T12:00",
      "place v moor-farm circle 0 1 present 0 dead 0 unknown",
      "place v vale-farm circle 0 1 present 0 dead 0 unknown",
      "place v town-market circle 0 0 present 0 dead 1 unknown",
    ]
    expect ask("a", "animals v town-market") == [
      "animals v town-market 1 animals at 2026-04-30T12:00",
      "animal v rose circle 0 unknown since 2026-02-02T09:00",
    ]
  })
}

test "a list for a date is for its last minute, and has animals that were met later"
    with scenarios {
  with_bella_traced(() => {
    expect ask("a", "places t 2026-03-01") == [
      "places t 4 premises 6 animals at 2026-03-01T23:59",
      "place t hill-farm circle 0 2 present 0 dead 0 unknown",
      "place t brook-farm circle 1 1 present 0 dead 0 unknown",
      "place t vale-farm circle 1 1 present 0 dead 0 unknown",
      "place t moor-farm circle 2 2 present 0 dead 0 unknown",
    ]
  })
}

test "an animal that passed through a listed market is present until it left" with scenarios {
  with_bella_traced(() => {
    clover = "animal t clover circle 1 present since 2026-03-02T10:00"
    expect ask("a", "animals t town-market 2026-03-02T14:59") == [
      "animals t town-market 2 animals at 2026-03-02T14:59",
      "animal t bella circle 0 present since 2026-03-02T09:00",
      clover,
    ]
    expect ask("a", "animals t town-market 2026-03-02T15:00")
      == ["animals t town-market 1 animals at 2026-03-02T15:00", clover]
    expect ask("a", "animals t town-market 2026-03-02")
      == ["animals t town-market 0 animals at 2026-03-02T23:59"]
  })
}

test "an animal isn't counted before its birth" with scenarios {
  with_bella_traced(() => {
    for day in ["0001-01-01", "2026-01-04"] {
      expect ask("a", "places t {day}") == ["places t 0 premises 0 animals at {day}T23:59"]
    }

    expect ask("a", "places t 2026-01-06T06:00") == [
      "places t 1 premises 2 animals at 2026-01-06T06:00",
      "place t hill-farm circle 0 2 present 0 dead 0 unknown",
    ]
  })
}

test "a list for the records' last day or minute is the same as one with no time" with scenarios {
  with_bella_traced(() => {
    request = each("places t", "animals t vale-farm")
    untimed = ask("a", request)
    expect ask("a", "animals t vale-farm 2026-04-30T11:59") == [
      "animals t vale-farm 2 animals at 2026-04-30T11:59",
      "animal t bella circle 0 present since 2026-03-02T15:00",
      "animal t hazel circle 1 present since 2026-01-09T06:00",
    ]
    for time in [" 2026-04-30", " 2026-04-30T12:00", ""] {
      expect ask("a", request + time) == untimed
    }
  })
}

test "an animal in a gap is counted as unknown where the gap began" with scenarios {
  with_server(sample, () => {
    _ = ask("a", "trace t forward animal ivy 2026-04-01 2026-04-30 0")
    expect ask("a", "places t 2026-04-10T07:59\nanimals t brook-farm 2026-03-01") == [
      "places t 1 premises 1 animals at 2026-04-10T07:59",
      "place t brook-farm circle 0 0 present 0 dead 1 unknown",
      "animals t brook-farm 1 animals at 2026-03-01T23:59",
      "animal t ivy circle 0 unknown since 2026-01-10T06:00",
    ]
    expect ask("a", "animals t moor-farm 2026-04-10T07:59")
      == ["animals t moor-farm 0 animals at 2026-04-10T07:59"]
  })
}

test "an animal with no recorded birth is listed before its first move, with no time"
    with scenarios {
  with_server("animal,time,from,to\ncow,2026-02-01T09:00,farm,show\n", () => {
    _ = ask("a", "trace t forward animal cow 2026-02-01 2026-02-01 0")
    expect ask("a", "animals t farm 2026-01-01")
      == ["animals t farm 1 animals at 2026-01-01T23:59", "animal t cow circle 0 unknown since ?"]
  })
}

test "a list of places waits for its trace, and so do later commands" with scenarios {
  with_market_listed(rose_and_moss, () => {
    expect ask("a", "trace t {bella_in_march} 5\nplaces t\nclose t").last_items(6) == [
      "done t 6 animals 1 gaps exhausted",
      "places t 3 premises 6 animals at 2026-04-30T12:00",
      "place t vale-farm circle 0 1 present 1 dead 0 unknown",
      "place t moor-farm circle 1 3 present 0 dead 0 unknown",
      "place t glen-farm circle 2 1 present 0 dead 0 unknown",
      "closed t",
    ]
  })
}

test "other traces carry on while a list waits, and it doesn't wait for them" with scenarios {
  with_market_listed(rose_and_moss, () => {
    traces =
      "trace long {bella_in_march} 5\ntrace t {bella_in_march} 1\ntrace short {bella_in_march} 0"
    starts = ask("a", "{traces}\nplaces t\nrecords").map(line => line.words().list()[..2].join(" "))
    expect starts.filter(start => start.cut(' ').0 is not "contact" | "gap" | "started")
      == ["done short", "done t", "places t", "place t", "place t", "records 8", "done long"]
  })
}

test "a list with a time waits for its trace, unless the time is refused" with scenarios {
  with_bella_traced(() => {
    refused = "places t soon\nanimals t vale-farm 2026-05-01"
    lines = ask("a", "exclude t town-market\n{refused}\nplaces t 2026-03-15")
    expect lines[..3] == ["excluded t town-market", "refused bad-dates", "refused after-records"]
    expect lines.last_items(5) == [
      "done t 5 animals 1 gaps exhausted",
      "places t 3 premises 5 animals at 2026-03-15T23:59",
      "place t vale-farm circle 0 2 present 0 dead 0 unknown",
      "place t hill-farm circle 1 1 present 0 dead 0 unknown",
      "place t moor-farm circle 2 2 present 0 dead 0 unknown",
    ]
  })
}
