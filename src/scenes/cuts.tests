// What a stop or an exclusion does to its trace, and that it does nothing to any other.
import tasks
import server/scenarios
import ../main { ask, brief, with_market_listed, with_server }
import ./samples {
  bella_in_march, bella_in_march_and_april, hill_farm_in_march, ivy_gap, rose_and_moss, rose_gap,
  sample, trace_rose,
}

test "a stop reroutes the animals that have another chain, and drops the others" with scenarios {
  with_server(sample, () => {
    expect brief(ask("a", "trace t forward animal bella 2026-03-01 2026-03-31 5")).last_items(3)
      == ["contact t fern circle 2", ivy_gap, "done t 5 animals 1 gaps exhausted"]

    lines = ask("a", "stop t clover")
    expect brief(lines)
      == ["stopped t clover", "rerouted t fern circle 2", "done t 5 animals 1 gaps exhausted"]
    expect lines[1].contains("| fern 2026-03-20T11:00 at moor-farm")
      and lines[1].contains("with daisy")

    expect ask("a", "stop t daisy")
      == ["stopped t daisy", "dropped t fern", "done t 4 animals 1 gaps exhausted"]
    expect ask("a", "stop t daisy") == ["stopped t daisy", "done t 4 animals 1 gaps exhausted"]
    expect ask("a", "stop u daisy\nstop t nobody")
      == ["refused unknown-trace", "refused unknown-animal"]
  })
}

test "an exclusion reroutes or drops just the chains with a meeting there" with scenarios {
  with_market_listed(rose_and_moss, () => {
    expect ask("a", "trace t {bella_in_march} 5").last() == "done t 6 animals 1 gaps exhausted"

    lines = ask("a", "exclude t town-market")
    expect brief(lines) == [
      "excluded t town-market",
      "rerouted t clover circle 2",
      "rerouted t fern circle 2",
      "dropped t moss",
      "done t 5 animals 1 gaps exhausted",
    ]
    expect lines[1..3].all(
      line => line.contains(" 2026-03-20T11:00 at moor-farm ") and line.contains(" with daisy ")
    )

    done = "done t 3 animals 1 gaps exhausted"
    expect ask("a", "exclude t moor-farm")
      == ["excluded t moor-farm", "dropped t fern", "dropped t clover", done]
    expect ask("a", "exclude t moor-farm") == ["excluded t moor-farm", done]
  })
}

test "a backward trace is rerouted too" with scenarios {
  with_market_listed(sample, () => {
    done = "done b 4 animals 1 gaps exhausted"
    first = ask("a", "trace b backward animal fern 2026-03-01 2026-03-31 5")
    expect first.first_where(line => line.starts_with("contact b bella circle 2 ")) is some(bella)
      and bella.contains(" with clover ")
    expect first.last() == done

    lines = ask("a", "stop b clover")
    expect brief(lines) == ["stopped b clover", "rerouted b bella circle 2", done]
    link = "bella 2026-03-02T08:59 at hill-farm 2026-01-05T06:00/2026-03-02T08:59"
      + " with daisy 2026-01-06T06:00/2026-03-20T10:59"
    expect lines[1].ends_with(" | {link}")

    expect ask("a", "exclude b hill-farm")
      == ["excluded b hill-farm", "dropped b bella", "done b 3 animals 1 gaps exhausted"]
  })
}

test "widening finds no contact and no gap by way of an excluded premises" with scenarios {
  with_market_listed(rose_and_moss, () => {
    _ = ask("a", "trace u {bella_in_march} 0")
    expect ask("a", "exclude u town-market")
      == ["excluded u town-market", "done u 1 animals 0 gaps at-limit"]
    expect brief(ask("a", "widen u 1"))[1..] == [
      "contact u daisy circle 1",
      "contact u hazel circle 1",
      "done u 3 animals 0 gaps at-limit",
    ]
    expect brief(ask("a", "widen u 2"))[1..] == [
      "contact u clover circle 2",
      "contact u fern circle 2",
      ivy_gap.replace("gap t", "gap u"),
      "done u 5 animals 1 gaps at-limit",
    ]
  })
}

test "a traced animal's own gap is reported, though it began on an excluded premises"
    with scenarios {
  with_market_listed(rose_and_moss, () => {
    expect brief(ask("a", "{trace_rose}\nexclude t town-market"))[1..] == [
      "excluded t town-market",
      "contact t rose circle 0",
      "gap t {rose_gap}",
      "done t 1 animals 1 gaps exhausted",
    ]
  })
}

test "a stop spares a trace whose name differs only in case, and goes when its own is closed"
    with scenarios {
  with_market_listed(sample, () => {
    for name in ["t", "T"] {
      expect ask("a", "trace {name} {bella_in_march_and_april} 5").last()
        == "done {name} 6 animals 1 gaps exhausted"
    }

    lines = ask("a", "stop t bella")
    expect lines.count(line => line.starts_with("dropped t ")) == 5
    expect lines.last() == "done t 1 animals 1 gaps exhausted"
    expect ask("a", "places T")[0] == "places T 2 premises 6 animals at 2026-04-30T12:00"

    expect ask("a", "close t") == ["closed t"]
    expect ask("a", "trace t {bella_in_march_and_april} 5").last()
      == "done t 6 animals 1 gaps exhausted"
  })
}

test "officers who trace at once, under one name, each see only their own stop" with scenarios {
  with_server(sample, () => {
    stops = ["bella", "daisy", "ivy"]
    counts = simulate(only: [], () => {
      tasks.map(
        stops,
        animal => ask(animal, "trace t {hill_farm_in_march} 3\nstop t {animal}").last() else "",
      )
    })

    expect counts == [
      "done t 4 animals 1 gaps exhausted",
      "done t 5 animals 1 gaps exhausted",
      "done t 5 animals 1 gaps exhausted",
    ]
  })
}
