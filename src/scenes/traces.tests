// What `history`, `trace` and `widen` report.
import server/scenarios
import ../main { ask, brief, news_of_rose, with_market_listed, with_server }
import ./samples { bella_in_march_and_april, ivy_gap, sample, sample_and_rose }

test "an animal's history has its stays and its gaps" with scenarios {
  with_server(sample, () => {
    expect ask("a", "history ivy") == [
      "history ivy 3 stays 1 gaps",
      "history-stay ivy brook-farm 2026-01-10T06:00/2026-01-10T06:00",
      "history-stay ivy moor-farm 2026-04-10T07:59/2026-04-10T07:59",
      "history-stay ivy vale-farm 2026-04-10T08:00/2026-04-30T12:00",
      "history-gap ivy after brook-farm 2026-01-10T06:00 before moor-farm 2026-04-10T08:00",
    ]
    expect ask("a", "history nobody\nhistory")
      == ["refused unknown-animal", "refused bad-arguments"]
  })
}

test "a gap says when it has no start, or lies between a death and a birth" with scenarios {
  moves = "animal,time,from,to\ncow,2026-01-01T09:00,farm,\ncow,2026-02-01T09:00,,farm\n"
  with_server(moves, () => {
    expect ask("a", "history cow").last_items(2) == [
      "history-gap cow after ? ? before farm 2026-01-01T09:00",
      "history-gap cow after (death) 2026-01-01T09:00 before (birth) 2026-02-01T09:00",
    ]
  })
}

test "a forward trace streams widening circles, each contact with its chain" with scenarios {
  with_server(sample, () => {
    bella = "bella 2026-03-02T09:00"
    clover = "clover 2026-03-02T10:00 at town-market 2026-03-02T10:00/2026-03-02T15:59"
      + " with bella 2026-03-02T09:00/2026-03-02T14:59"
    fern = "fern 2026-03-02T16:00 at moor-farm 2026-01-08T06:00/2026-04-30T12:00"
      + " with clover 2026-03-02T16:00/2026-04-30T12:00"
    lines = ask("a", "trace t forward animal bella 2026-03-02T09:00 2026-03-10 5")
    expect brief(lines) == [
      "started t 2026-03-02T09:00/2026-03-10T23:59",
      "contact t bella circle 0",
      "contact t clover circle 1",
      "contact t hazel circle 1",
      "contact t fern circle 2",
      ivy_gap,
      "done t 4 animals 1 gaps exhausted",
    ]
    expect lines[4] == "contact t fern circle 2 | {bella} | {clover} | {fern}"
  })
}

test "a backward trace finds where a herd's animals had been" with scenarios {
  with_server(sample, () => {
    lines = ask("a", "trace t backward herd vale-farm 2026-03-01 2026-03-10 1")
    expect brief(lines) == [
      "started t 2026-03-01T00:00/2026-03-10T23:59",
      "contact t bella circle 0",
      "contact t hazel circle 0",
      "contact t daisy circle 1",
      "contact t clover circle 1",
      "done t 4 animals 0 gaps at-limit",
    ]
    bella = "bella 2026-03-10T23:59 at vale-farm 2026-03-02T15:00/2026-04-30T12:00"
    daisy = "daisy 2026-03-02T08:59 at hill-farm 2026-01-06T06:00/2026-03-20T10:59"
      + " with bella 2026-01-05T06:00/2026-03-02T08:59"
    expect lines[3] == "contact t daisy circle 1 | {bella} | {daisy}"
  })
}

test "a trace that's done can be widened, but not narrowed" with scenarios {
  with_server(sample, () => {
    _ = ask("a", "trace t forward animal bella 2026-03-02T09:00 2026-03-10 1")
    expect ask("a", "widen t 0\nwiden u 2") == ["refused bad-circles", "refused unknown-trace"]
    expect brief(ask("a", "widen t 2"))
      == ["widened t 2", "contact t fern circle 2", ivy_gap, "done t 4 animals 1 gaps at-limit"]
  })
}

test "an animal that leaves as another arrives hasn't met it" with scenarios {
  arrival = "2026-03-02T08:00,glen-farm,town-market"
  (left, has_met) = each(("09:00", false), ("09:01", true))
  with_market_listed(sample_and_rose([arrival, "2026-03-02T{left},town-market,glen-farm"]), () => {
    news = news_of_rose("trace t {bella_in_march_and_april} 5")
    if has_met {
      expect news == ["contact t rose circle 1", "done t 7 animals 1 gaps exhausted"]
    } else {
      expect news == ["done t 6 animals 1 gaps exhausted"]
    }
  })
}

test "an animal that may have been in a herd is reported as a gap, and not as a contact"
    with scenarios {
  with_server(sample, () => {
    expect brief(ask("a", "trace t forward herd brook-farm 2026-02-01 2026-02-28 3")) == [
      "started t 2026-02-01T00:00/2026-02-28T23:59",
      "contact t clover circle 0",
      ivy_gap,
      "done t 1 animals 1 gaps exhausted",
    ]
  })
}

test "a trace meets nobody during a gap, and carries on after it" with scenarios {
  with_server(sample, () => {
    lines = brief(ask("a", "trace t forward animal ivy 2026-02-01 2026-04-10T07:58 1"))
    expect lines[1..] == ["contact t ivy circle 0", ivy_gap, "done t 1 animals 1 gaps exhausted"]

    later = ask("b", "trace t forward animal ivy 2026-02-01 2026-04-10T07:59 1")
    expect later.count(line => line.contains(" 2026-04-10T07:59 at moor-farm ")) == 3
  })
}

const readme: Str = embed "../../README.md"

test "the example in README.md runs as shown" with scenarios {
  indented = readme.lines().filter_map(line => line.strip_prefix("    "))
  start = indented.find_where(line => line.starts_with("> ")) else panic("there's an example")
  shown = indented[start..].map(line => copy line)
  with_market_listed(sample, () => {
    var seen = List<Text>()
    for line in shown {
      request = line.strip_prefix("> ") else continue
      seen.push(line)
      seen.append(ask("a", request))
    }

    expect seen == shown
  })
}
