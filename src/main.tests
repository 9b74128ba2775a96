// These tests run the real main on a simulated network and clock.
import tasks
import server/scenarios { write_bytes }
import ./scenes/samples {
  bella_in_march, hill_farm_in_march, ivy_gap, market_list, rose_and_moss, rose_gap,
  rose_left_at_market, sample, trace_rose, untidy_list,
}

pub fn with_server(moves: [u8], scenario: fn()) {
  scenarios.run(
    main,
    settings: ["--listen", "127.0.0.1:8090", "--records", "moves.csv"],
    files: [("moves.csv", moves)],
    scenario,
  )
}

pub fn with_transit_list(moves: [u8], list: [u8], scenario: fn()) {
  scenarios.run(
    main,
    settings: ["--listen", "127.0.0.1:8090", "--records", "moves.csv", "--transit", "transit.txt"],
    files: [("moves.csv", moves), ("transit.txt", list)],
    scenario,
  )
}

pub fn with_market_listed(moves: [u8], scenario: fn()) {
  with_transit_list(moves, market_list, scenario)
}

// Sends a line on the named connection, which stays open, and returns the lines that come back.
pub fn ask(connection: Str, request: Str) -> List<Text> {
  write_bytes(connection, "{request}\n", 1s).bytes().utf8_lossy().lines().map(line => copy line)
}

// Each contact's name and circle, without its chain.
pub fn brief(lines: [Text]) -> List<Text> { lines.map(line => copy line.cut_text(" | ").0) }

test "the server says what its records cover" with scenarios {
  with_server(sample, () => {
    expect ask("a", "records") == ["records 6 animals 5 premises until 2026-04-30T12:00"]
  })
}

// The server has to exit with 1, and its error has to have each of the phrases.
fn expect_refusal(moves: [u8], list: [u8], options: Str, phrases: [Str]) {
  files: List<(Str, [u8])> = [("moves.csv", moves), ("transit.txt", list)]
  scenarios.run(main, autostart: false, files: files, () => {
    ended = scenarios.run_command("--listen 127.0.0.1:8090 --records moves.csv {options}")
    expect ended.exit_code == 1
    for phrase in phrases { expect ended.stderr.contains(phrase) }
  })
}

fn expect_moves_refused(moves: [u8], phrases: [Str]) {
  expect_refusal(moves, market_list, each("", "--transit transit.txt"), phrases)
}

test "the server doesn't start on bad records" with scenarios {
  (moves, message) = each(
    ("animal,time,from,to\n", "there are no moves"),
    ("animal,time,from,to\nbella,yesterday,,hill-farm\n", "line 2: a time is written as"),
    (
      "animal,time,from,to\nbella,2026-01-05T06:00,,a\nbella,2026-01-05T06:00,,b\n",
      "contradict each other at",
    ),
  )
  expect_moves_refused(moves, [message])
}

test "the server doesn't start on a file of moves that was cut short" with scenarios {
  sale = "bella,2026-03-02T15:00,town-market,"
  (moves, line) = each((sample.cut_text(sale).0 + sale, 10), (copy sample.trim_end(), 14))
  message = "line {line}: the file may have been cut short, and has to end with a newline"
  expect_moves_refused(moves, [message])
}

test "wherever a line of moves is cut, the error has its number and says why" with scenarios {
  lines = ["note,animal,time,from,to\n", "\r\n", "\"vu\n", "à pied\",a,2026-01-01T00:00,x,farm\r\n"]
  at = each(0..lines.size)
  moves = concat([lines[..at].join(""), lines[at].bytes[..each(1..lines[at].size)]])
  expect_moves_refused(moves, ["line {at + 1}: the file may have been cut short"])
}

test "the server doesn't start if two premises differ only in case" with scenarios {
  moves = sample
    .replace("brook-farm,town-market", "brook-farm,Town-Market")
    .replace("town-market,moor-farm", "Town-Market,moor-farm")
  expect_moves_refused(moves, ["line 9:", "town-market", "Town-Market"])
}

test "the server doesn't start if two animals differ only in case" with scenarios {
  expect_moves_refused(sample.replace("daisy,2026-03", "Daisy,2026-03"), [
    "line 12:", "daisy", "Daisy",
  ])
}

test "an animal isn't compared with a premises, and commands match names exactly" with scenarios {
  moves = concat([sample, "Hill-Farm,2026-01-11T06:00,,hill-farm\n"])
  with_market_listed(moves, () => {
    expect ask("a", "records") == ["records 7 animals 5 premises until 2026-04-30T12:00"]
    expect ask("a", "history Bella\nhistory hill-farm\nanimals t Hill-Farm")
      == ["refused unknown-animal", "refused unknown-animal", "refused unknown-premises"]
  })
}

test "the server doesn't start if a dash is written for a blank" with scenarios {
  dashed = sample.replace(",,", ",-,").replace(",\n", ",-\n")
  expect_moves_refused("{dashed}kit,2026-04-30T18:00,-,glen-farm\n", [
    "line 2: a name is",
    "needs a letter or a digit",
  ])
}

// The sample with a column of notes, which is blank except on the given lines.
fn sample_and_notes(note: Str, on_lines: [Int]) -> Text {
  var moves = ""
  for at, line in sample.lines() {
    cell = if on_lines.has(at + 1) { note } else if at == 0 { "note" } else { "" }
    moves.add("{line},{cell}\n")
  }

  moves
}

test "the server doesn't start if two ditto marks hide a move" with scenarios {
  expect_moves_refused(sample_and_notes("\"", [11, 12]), ["line 11:"])
}

test "a note on one line may have commas and quotes" with scenarios {
  with_market_listed(sample_and_notes(`"lot 4, ""sold"""`, [11]), () => {
    expect ask("a", "records") == ["records 6 animals 5 premises until 2026-04-30T12:00"]
  })
}

test "the server doesn't start on a transit list that's bad or unreadable" with scenarios {
  (file, message) =
    each(("transit.txt", "the transit list, line 2:"), ("missing.txt", "missing.txt"))
  expect_refusal(sample, "town-market\ntown market\n", "--transit {file}", [message])
}

test "the server doesn't start if the transit list has a line of dashes" with scenarios {
  message = "the transit list, line 2: a name is"
  expect_refusal(sample, "town-market\n--\n", "--transit transit.txt", [message])
}

test "a listed name that no move has gets one warning, and the server starts" with scenarios {
  with_transit_list(sample, untidy_list.repeat(each(1, 2)), () => {
    [warning] = scenarios.server_log(0).filter(line => line.contains("transit list")) else {
      panic("there has to be one warning")
    }

    expect warning.contains("twon-mart")
    expect ask("a", "records") == ["records 6 animals 5 premises until 2026-04-30T12:00"]
  })
}

test "the transit list matches names exactly" with scenarios {
  with_transit_list(rose_left_at_market, "Town-Market\nTOWN-MARKET\n", () => {
    expect scenarios.server_log(0).count(line => line.contains("transit list")) == 2
    expect ask("a", "history rose")[0] == "history rose 2 stays 0 gaps"
  })
}

test "an animal's history has its stays and its gaps" with scenarios {
  with_server(sample, () => {
    expect ask("a", "history ivy") == [
      "history ivy 3 stays 1 gaps",
      "history-stay ivy brook-farm 2026-01-10T06:00/2026-01-10T06:00",
      "history-stay ivy moor-farm 2026-04-10T07:59/2026-04-10T07:59",
      "history-stay ivy vale-farm 2026-04-10T08:00/2026-04-30T12:00",
      "history-gap ivy after brook-farm 2026-01-10T06:00 before moor-farm 2026-04-10T08:00",
    ]
    expect ask("a", "history nobody\nhistory")
      == ["refused unknown-animal", "refused bad-arguments"]
  })
}

test "a gap says when it has no start, or lies between a death and a birth" with scenarios {
  moves = "animal,time,from,to\ncow,2026-01-01T09:00,farm,\ncow,2026-02-01T09:00,,farm\n"
  with_server(moves, () => {
    expect ask("a", "history cow").last_items(2) == [
      "history-gap cow after ? ? before farm 2026-01-01T09:00",
      "history-gap cow after (death) 2026-01-01T09:00 before (birth) 2026-02-01T09:00",
    ]
  })
}

test "a forward trace streams widening circles, each contact with its chain" with scenarios {
  with_server(sample, () => {
    bella = "bella 2026-03-02T09:00"
    clover = "clover 2026-03-02T10:00 at town-market 2026-03-02T10:00/2026-03-02T15:59"
      + " with bella 2026-03-02T09:00/2026-03-02T14:59"
    fern = "fern 2026-03-02T16:00 at moor-farm 2026-01-08T06:00/2026-04-30T12:00"
      + " with clover 2026-03-02T16:00/2026-04-30T12:00"
    lines = ask("a", "trace t forward animal bella 2026-03-02T09:00 2026-03-10 5")
    expect brief(lines) == [
      "started t 2026-03-02T09:00/2026-03-10T23:59",
      "contact t bella circle 0",
      "contact t clover circle 1",
      "contact t hazel circle 1",
      "contact t fern circle 2",
      ivy_gap,
      "done t 4 animals 1 gaps exhausted",
    ]
    expect lines[4] == "contact t fern circle 2 | {bella} | {clover} | {fern}"
  })
}

test "a backward trace finds where a herd's animals had been" with scenarios {
  with_server(sample, () => {
    lines = ask("a", "trace t backward herd vale-farm 2026-03-01 2026-03-10 1")
    expect brief(lines) == [
      "started t 2026-03-01T00:00/2026-03-10T23:59",
      "contact t bella circle 0",
      "contact t hazel circle 0",
      "contact t daisy circle 1",
      "contact t clover circle 1",
      "done t 4 animals 0 gaps at-limit",
    ]
    bella = "bella 2026-03-10T23:59 at vale-farm 2026-03-02T15:00/2026-04-30T12:00"
    daisy = "daisy 2026-03-02T08:59 at hill-farm 2026-01-06T06:00/2026-03-20T10:59"
      + " with bella 2026-01-05T06:00/2026-03-02T08:59"
    expect lines[3] == "contact t daisy circle 1 | {bella} | {daisy}"
  })
}

test "a trace that's done can be widened, but not narrowed" with scenarios {
  with_server(sample, () => {
    _ = ask("a", "trace t forward animal bella 2026-03-02T09:00 2026-03-10 1")
    expect ask("a", "widen t 0\nwiden u 2") == ["refused bad-circles", "refused unknown-trace"]
    expect brief(ask("a", "widen t 2"))
      == ["widened t 2", "contact t fern circle 2", ivy_gap, "done t 4 animals 1 gaps at-limit"]
  })
}

test "a stop reroutes the animals that have another chain, and drops the others" with scenarios {
  with_server(sample, () => {
    expect brief(ask("a", "trace t forward animal bella 2026-03-01 2026-03-31 5")).last_items(3)
      == ["contact t fern circle 2", ivy_gap, "done t 5 animals 1 gaps exhausted"]

    lines = ask("a", "stop t clover")
    expect brief(lines)
      == ["stopped t clover", "rerouted t fern circle 2", "done t 5 animals 1 gaps exhausted"]
    expect lines[1].contains("| fern 2026-03-20T11:00 at moor-farm")
      and lines[1].contains("with daisy")

    expect ask("a", "stop t daisy")
      == ["stopped t daisy", "dropped t fern", "done t 4 animals 1 gaps exhausted"]
    expect ask("a", "stop t daisy") == ["stopped t daisy", "done t 4 animals 1 gaps exhausted"]
    expect ask("a", "stop u daisy\nstop t nobody")
      == ["refused unknown-trace", "refused unknown-animal"]
  })
}

test "officers who trace at once, under one name, each see only their own stop" with scenarios {
  with_server(sample, () => {
    stops = ["bella", "daisy", "ivy"]
    counts = simulate(only: [], () => {
      tasks.map(
        stops,
        animal => ask(animal, "trace t {hill_farm_in_march} 3\nstop t {animal}").last() else "",
      )
    })

    expect counts == [
      "done t 4 animals 1 gaps exhausted",
      "done t 5 animals 1 gaps exhausted",
      "done t 5 animals 1 gaps exhausted",
    ]
  })
}

test "an animal that may have been in a herd is reported as a gap, and not as a contact"
    with scenarios {
  with_server(sample, () => {
    expect brief(ask("a", "trace t forward herd brook-farm 2026-02-01 2026-02-28 3")) == [
      "started t 2026-02-01T00:00/2026-02-28T23:59",
      "contact t clover circle 0",
      ivy_gap,
      "done t 1 animals 1 gaps exhausted",
    ]
  })
}

test "a trace meets nobody during a gap, and carries on after it" with scenarios {
  with_server(sample, () => {
    lines = brief(ask("a", "trace t forward animal ivy 2026-02-01 2026-04-10T07:58 1"))
    expect lines[1..] == ["contact t ivy circle 0", ivy_gap, "done t 1 animals 1 gaps exhausted"]

    later = ask("b", "trace t forward animal ivy 2026-02-01 2026-04-10T07:59 1")
    expect later.count(line => line.contains(" 2026-04-10T07:59 at moor-farm ")) == 3
  })
}

test "an exclusion reroutes or drops just the chains with a meeting there" with scenarios {
  with_market_listed(rose_and_moss, () => {
    expect ask("a", "trace t {bella_in_march} 5").last() == "done t 6 animals 1 gaps exhausted"

    lines = ask("a", "exclude t town-market")
    expect brief(lines) == [
      "excluded t town-market",
      "rerouted t clover circle 2",
      "rerouted t fern circle 2",
      "dropped t moss",
      "done t 5 animals 1 gaps exhausted",
    ]
    expect lines[1..3].all(
      line => line.contains(" 2026-03-20T11:00 at moor-farm ") and line.contains(" with daisy ")
    )

    done = "done t 3 animals 1 gaps exhausted"
    expect ask("a", "exclude t moor-farm")
      == ["excluded t moor-farm", "dropped t fern", "dropped t clover", done]
    expect ask("a", "exclude t moor-farm") == ["excluded t moor-farm", done]
  })
}

test "widening finds no contact and no gap by way of an excluded premises" with scenarios {
  with_market_listed(rose_and_moss, () => {
    _ = ask("a", "trace u {bella_in_march} 0")
    expect ask("a", "exclude u town-market")
      == ["excluded u town-market", "done u 1 animals 0 gaps at-limit"]
    expect brief(ask("a", "widen u 1"))[1..] == [
      "contact u daisy circle 1",
      "contact u hazel circle 1",
      "done u 3 animals 0 gaps at-limit",
    ]
    expect brief(ask("a", "widen u 2"))[1..] == [
      "contact u clover circle 2",
      "contact u fern circle 2",
      ivy_gap.replace("gap t", "gap u"),
      "done u 5 animals 1 gaps at-limit",
    ]
  })
}

test "a traced animal's own gap is reported, though it began on an excluded premises"
    with scenarios {
  with_market_listed(rose_and_moss, () => {
    expect brief(ask("a", "{trace_rose}\nexclude t town-market"))[1..] == [
      "excluded t town-market",
      "contact t rose circle 0",
      "gap t {rose_gap}",
      "done t 1 animals 1 gaps exhausted",
    ]
  })
}
