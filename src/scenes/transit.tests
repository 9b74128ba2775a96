// What the transit list does to stays at a market, and to the gaps that begin or end there.
import server/scenarios
import ../main { ask, brief, news_of_rose, with_market_listed, with_server, with_transit_list }
import ./samples {
  bella_in_march_and_april, market_list, rose_gap, rose_left_at_market, sample, sample_and_rose,
  trace_rose, untidy_list,
}

test "with no transit list, a last stay at a market runs until the records end" with scenarios {
  with_server(rose_left_at_market, () => {
    expect ask("a", trace_rose).last() == "done t 6 animals 1 gaps at-limit"
  })
}

test "an animal that was left at a listed market has a gap, and meets nobody" with scenarios {
  with_transit_list(rose_left_at_market, each("town-market", untidy_list), () => {
    expect ask("a", trace_rose)[1..] == [
      "contact t rose circle 0 | rose 2026-02-01T00:00",
      "gap t {rose_gap}",
      "done t 1 animals 1 gaps exhausted",
    ]
  })
}

test "a stay at a listed market is whole only if a move ends it" with scenarios {
  with_market_listed(rose_left_at_market, () => {
    expect ask("a", "history bella") == [
      "history bella 3 stays 0 gaps",
      "history-stay bella hill-farm 2026-01-05T06:00/2026-03-02T08:59",
      "history-stay bella town-market 2026-03-02T09:00/2026-03-02T14:59",
      "history-stay bella vale-farm 2026-03-02T15:00/2026-04-30T12:00",
    ]
    expect ask("a", "history rose") == [
      "history rose 2 stays 1 gaps",
      "history-stay rose glen-farm 2026-01-11T06:00/2026-02-02T08:59",
      "history-stay rose town-market 2026-02-02T09:00/2026-02-02T09:00",
      "history-gap {rose_gap}",
    ]
  })
}

test "an arrival at a listed market has a gap even if the records end with it" with scenarios {
  moves = concat([rose_left_at_market, "fern,2026-04-30T12:00,moor-farm,town-market\n"])
  with_market_listed(moves, () => {
    expect ask("a", "history fern") == [
      "history fern 2 stays 1 gaps",
      "history-stay fern moor-farm 2026-01-08T06:00/2026-04-30T11:59",
      "history-stay fern town-market 2026-04-30T12:00/2026-04-30T12:00",
      "history-gap fern after town-market 2026-04-30T12:00 before ? ?",
    ]
  })
}

test "an animal that next leaves a listed market months later has a gap, and meets nobody"
    with scenarios {
  moves = sample_and_rose([
    "2026-02-02T09:00,glen-farm,town-market", "2026-04-20T15:00,town-market,glen-farm",
  ])
  with_market_listed(moves, () => {
    gap = "rose after town-market 2026-02-02T09:00 before town-market 2026-04-20T15:00"
    expect news_of_rose("trace t {bella_in_march_and_april} 5")
      == ["gap t {gap}", "done t 6 animals 2 gaps exhausted"]

    _ = ask("a", "trace r forward animal rose 2026-03-01 2026-04-30 5")
    for time in ["2026-02-02T09:00", "2026-03-15", "2026-04-20T14:59"] {
      expect ask("a", "animals r town-market {time}")[1..]
        == ["animal r rose circle 0 unknown since 2026-02-02T09:00"]
    }

    expect ask("a", "history rose") == [
      "history rose 4 stays 1 gaps",
      "history-stay rose glen-farm 2026-01-11T06:00/2026-02-02T08:59",
      "history-stay rose town-market 2026-02-02T09:00/2026-02-02T09:00",
      "history-stay rose town-market 2026-04-20T14:59/2026-04-20T14:59",
      "history-stay rose glen-farm 2026-04-20T15:00/2026-04-30T12:00",
      "history-gap {gap}",
    ]
  })
}

test "a stay at a listed market may last seven days, and not a minute more" with scenarios {
  arrival = "2026-02-24T09:00,glen-farm,town-market"
  gap = "gap t rose after town-market 2026-02-24T09:00 before town-market 2026-03-03T09:01"
  (left, line, totals) = each(
    ("09:00", "contact t rose circle 1", "7 animals 1 gaps"),
    ("09:01", gap, "6 animals 2 gaps"),
  )
  with_market_listed(sample_and_rose([arrival, "2026-03-03T{left},town-market,glen-farm"]), () => {
    expect news_of_rose("trace t {bella_in_march_and_april} 5")
      == [line, "done t {totals} exhausted"]
  })
}

test "a late death at a listed premises ends a gap" with scenarios {
  moves = "{sample}fern,2026-04-01T09:00,moor-farm,abattoir\nfern,2026-04-10T09:00,abattoir,\n"
  with_transit_list(moves, concat([market_list, "abattoir\n"]), () => {
    lines = ask("a", "trace t {bella_in_march_and_april} 5")
    expect lines.has("gap t fern after abattoir 2026-04-01T09:00 before abattoir 2026-04-10T09:00")
    expect lines.last() == "done t 6 animals 2 gaps exhausted"
    expect ask("a", "animals t abattoir 2026-04-10T08:59")[1..]
      == ["animal t fern circle 2 unknown since 2026-04-01T09:00"]
    expect ask("a", "animals t abattoir 2026-04-10T09:00")[1..]
      == ["animal t fern circle 2 dead since 2026-04-10T09:00"]
  })
}

// Bella's trace has to report this gap of rose's, or else say nothing of her.
fn expect_gap_of_rose(request: Str, gap: Str, is_reported: Bool) {
  news = news_of_rose(request)
  if is_reported {
    expect news == ["gap t rose {gap}", "done t 6 animals 2 gaps exhausted"]
  } else {
    expect news == ["done t 6 animals 1 gaps exhausted"]
  }
}

test "a listed market where a gap began counts for seven days from the arrival" with scenarios {
  (arrived, is_reported) = each(("2026-02-23T09:01", true), ("2026-02-23T09:00", false))
  with_market_listed(sample_and_rose(["{arrived},glen-farm,town-market"]), () => {
    gap = "after town-market {arrived} before ? ?"
    expect_gap_of_rose("trace t {bella_in_march_and_april} 5", gap, is_reported)
  })
}

// Bella's last minute at the market is 14:59 on 2 March, and clover's is 15:59.
test "a listed market where a gap ended counts for the seven days before that move" with scenarios {
  whole_trace = "trace t {bella_in_march_and_april} 5"
  stopping_clover = "{whole_trace}\nstop t clover"
  (request, left, is_reported) = each(
    (whole_trace, "2026-03-09T14:59", true),
    (whole_trace, "2026-03-09T15:00", true),
    (whole_trace, "2026-03-09T15:59", true),
    (whole_trace, "2026-03-09T16:00", false),
    (stopping_clover, "2026-03-09T14:59", true),
    (stopping_clover, "2026-03-09T15:00", false),
  )
  with_market_listed(sample_and_rose(["{left},town-market,glen-farm"]), () => {
    gap = "after glen-farm 2026-01-11T06:00 before town-market {left}"
    expect_gap_of_rose(request, gap, is_reported)
  })
}

test "a trace of a listed market has a gap for seven days from its start, and no contact"
    with scenarios {
  with_market_listed(rose_left_at_market, () => {
    market = "{each("forward", "backward")} herd town-market"
    expect news_of_rose("trace u {market} 2026-02-09T08:59 2026-03-31 0")
      == ["gap u {rose_gap}", "done u 2 animals 1 gaps at-limit"]
    expect news_of_rose("trace v {market} 2026-02-09T09:00 2026-03-31 0")
      == ["done v 2 animals 0 gaps at-limit"]
  })
}

test "in a gap between two listed markets, each counts only for its own seven days" with scenarios {
  moves = sample_and_rose([
    "2026-02-02T09:00,glen-farm,town-market",
    "2026-03-20T09:00,east-market,glen-farm",
  ])
  with_transit_list(moves, concat([market_list, "east-market\n"]), () => {
    expect news_of_rose("trace a forward herd east-market 2026-02-01 2026-03-13T08:59 0")
      == ["done a 0 animals 0 gaps exhausted"]
    expect news_of_rose("trace b forward herd east-market 2026-02-01 2026-03-13T09:00 0") == [
      "gap b rose after town-market 2026-02-02T09:00 before east-market 2026-03-20T09:00",
      "done b 0 animals 1 gaps exhausted",
    ]
    expect news_of_rose("trace c forward herd town-market 2026-03-13 2026-03-20 0")
      == ["done c 0 animals 0 gaps exhausted"]
  })
}

test "an animal that was left at a listed market is no contact or gap there a month later"
    with scenarios {
  with_market_listed(rose_left_at_market, () => {
    expect brief(ask("a", "trace u forward animal bella 2026-03-01 2026-03-31 1"))[1..] == [
      "contact u bella circle 0",
      "contact u daisy circle 1",
      "contact u clover circle 1",
      "contact u hazel circle 1",
      "done u 4 animals 0 gaps at-limit",
    ]
    expect brief(ask("a", "trace v backward herd town-market 2026-03-01 2026-03-31 0"))[1..] == [
      "contact v bella circle 0",
      "contact v clover circle 0",
      "done v 2 animals 0 gaps at-limit",
    ]
  })
}

test "an old gap at a listed market is reported only if its own animal is traced" with scenarios {
  with_market_listed(rose_left_at_market, () => {
    expect news_of_rose("trace t {bella_in_march_and_april} 5")
      == ["done t 6 animals 1 gaps exhausted"]
    expect news_of_rose("trace m forward herd town-market 2026-03-01 2026-04-30 5")
      == ["done m 6 animals 1 gaps exhausted"]
    expect news_of_rose("trace r forward animal rose 2026-03-01 2026-04-30 5")
      == ["contact r rose circle 0", "gap r {rose_gap}", "done r 1 animals 1 gaps exhausted"]
  })
}

test "an excluded market doesn't count for a gap, even within the seven days" with scenarios {
  with_market_listed(sample_and_rose(["2026-03-01T09:00,glen-farm,town-market"]), () => {
    expect news_of_rose("trace t {bella_in_march_and_april} 5\nexclude t town-market")
      == ["done t 6 animals 1 gaps exhausted"]
  })
}
