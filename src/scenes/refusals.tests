// Which word a command is refused with.
import server/scenarios
import ../main { ask, with_market_listed, with_server }
import ./samples { bella_in_march, rose_and_moss, sample, trace_market }

test "a command that's refused says why, and leaves the connection open" with scenarios {
  with_server(sample, () => {
    for (request, why) in [
      ("trace t sideways herd hill-farm 2026-03-01 2026-03-10 1", "bad-arguments"),
      ("trace t forward flock hill-farm 2026-03-01 2026-03-10 1", "bad-arguments"),
      ("trace t forward herd hill-farm", "bad-arguments"),
      ("trace t|u forward herd hill-farm 2026-03-01 2026-03-10 1", "bad-name"),
      ("trace t forward herd bella 2026-03-01 2026-03-10 1", "unknown-premises"),
      ("trace t forward animal hill-farm 2026-03-01 2026-03-10 1", "unknown-animal"),
      ("trace t backward herd hill-farm 2026-03-10 2026-03-01 1", "bad-dates"),
      ("trace t forward herd hill-farm 2026-02-30 2026-03-10 1", "bad-dates"),
      ("trace t forward herd hill-farm 2026-03-01 soon 1", "bad-dates"),
      ("trace t forward herd hill-farm 2026-05-01 2026-05-10 1", "after-records"),
      ("trace t forward herd hill-farm 2026-03-01 2026-03-10 1001", "bad-circles"),
      ("trace t forward herd hill-farm 2026-03-01 2026-03-10 -1", "bad-circles"),
      ("close t", "unknown-trace"),
    ] {
      expect ask("a", request) == ["refused {why}"]
    }
  })
}

test "a trace's name needs a letter or a digit" with scenarios {
  with_market_listed(sample, () => {
    query = "forward animal bella 2026-03-01 2026-03-15 0"
    expect ask("a", "trace - {query}") == ["refused bad-name"]
    expect ask("a", "trace -1 {query}").last() == "done -1 1 animals 0 gaps at-limit"
  })
}

test "a connection has up to 256 traces, each with its own name until it's closed" with scenarios {
  with_server(sample, () => {
    query = "forward animal fern 0001-01-01 9999-12-31 0"
    lines = ask("a", List.filled_by(257, i => "trace t{i} {query}").join("\n"))
    expect lines[0] == "started t0 0001-01-01T00:00/2026-04-30T12:00"
    expect lines.count(line => line.starts_with("done ")) == 256
    expect lines.has("refused too-many-traces")
    expect ask("a", "trace t7 {query}\nclose t7") == ["refused name-in-use", "closed t7"]
    expect ask("a", "trace t7 {query}").last() == "done t7 1 animals 0 gaps at-limit"
  })
}

test "a command about premises is refused for the first thing that's wrong with it" with scenarios {
  with_market_listed(rose_and_moss, () => {
    _ = ask("a", trace_market)
    for (request, why) in [
      ("exclude v town-market", "own-herd"),
      ("exclude v nowhere", "unknown-premises"),
      ("exclude nope nowhere", "unknown-premises"),
      ("exclude nope vale-farm", "unknown-trace"),
      ("exclude v", "bad-arguments"),
      ("places nope", "unknown-trace"),
      ("places", "bad-arguments"),
      ("animals nope nowhere", "unknown-premises"),
      ("animals nope vale-farm", "unknown-trace"),
      ("animals v", "bad-arguments"),
    ] {
      expect ask("a", request) == ["refused {why}"]
    }
  })
}

test "a list's time is checked after its premises, and before its trace" with scenarios {
  with_market_listed(rose_and_moss, () => {
    _ = ask("a", "trace t {bella_in_march} 5")
    for (request, why) in [
      ("places t 2026-02-30", "bad-dates"),
      ("places nope soon", "bad-dates"),
      ("places t 2026-05-01", "after-records"),
      ("animals nope vale-farm 2026-04-30T12:01", "after-records"),
      ("animals t nowhere soon", "unknown-premises"),
      ("places nope 2026-03-01", "unknown-trace"),
      ("places t 2026-03-01 2026-03-02", "bad-arguments"),
      ("animals t vale-farm 2026-03-01 2026-03-02", "bad-arguments"),
    ] {
      expect ask("a", request) == ["refused {why}"]
    }
  })
}
