// Runs the real main on a simulated network and clock. The tests here are of startup. Those of the
// protocol are in src/scenes, with a file for each subject, and share the helpers below.
import server/scenarios { write_bytes }
import ./scenes/samples { market_list, rose_left_at_market, sample, untidy_list }

pub fn with_server(moves: [u8], scenario: fn()) {
  scenarios.run(
    main,
    settings: ["--listen", "127.0.0.1:8090", "--records", "moves.csv"],
    files: [("moves.csv", moves)],
    scenario,
  )
}

pub fn with_transit_list(moves: [u8], list: [u8], scenario: fn()) {
  scenarios.run(
    main,
    settings: ["--listen", "127.0.0.1:8090", "--records", "moves.csv", "--transit", "transit.txt"],
    files: [("moves.csv", moves), ("transit.txt", list)],
    scenario,
  )
}

pub fn with_market_listed(moves: [u8], scenario: fn()) {
  with_transit_list(moves, market_list, scenario)
}

// Sends a line on the named connection, which stays open, and returns the lines that come back.
pub fn ask(connection: Str, request: Str) -> List<Text> {
  write_bytes(connection, "{request}\n", 1s).bytes().utf8_lossy().lines().map(line => copy line)
}

// Each contact's name and circle, without its chain.
pub fn brief(lines: [Text]) -> List<Text> { lines.map(line => copy line.cut_text(" | ").0) }

// A trace's lines about rose, without their chains, and its `done`.
pub fn news_of_rose(request: Str) -> List<Text> {
  brief(ask("a", request)).filter(line => line.contains(" rose ") or line.starts_with("done "))
}

test "the server says what its records cover" with scenarios {
  with_server(sample, () => {
    expect ask("a", "records") == ["records 6 animals 5 premises until 2026-04-30T12:00"]
  })
}

test "the file of moves may begin with a byte order mark" with scenarios {
  with_market_listed("\u{feff}{sample}", () => {
    expect ask("a", "records") == ["records 6 animals 5 premises until 2026-04-30T12:00"]
  })
}

// The server has to exit with 1, and its error has to have each of the phrases.
fn expect_refusal(moves: [u8], list: [u8], options: Str, phrases: [Str]) {
  files: List<(Str, [u8])> = [("moves.csv", moves), ("transit.txt", list)]
  scenarios.run(main, autostart: false, files: files, () => {
    ended = scenarios.run_command("--listen 127.0.0.1:8090 --records moves.csv {options}")
    expect ended.exit_code == 1
    for phrase in phrases { expect ended.stderr.contains(phrase) }
  })
}

fn expect_moves_refused(moves: [u8], phrases: [Str]) {
  expect_refusal(moves, market_list, each("", "--transit transit.txt"), phrases)
}

test "the server doesn't start on bad records" with scenarios {
  (moves, message) = each(
    ("animal,time,from,to\n", "there are no moves"),
    ("animal,time,from,to\nbella,yesterday,,hill-farm\n", "line 2: a time is written as"),
    (
      "animal,time,from,to\nbella,2026-01-05T06:00,,a\nbella,2026-01-05T06:00,,b\n",
      "contradict each other at",
    ),
  )
  expect_moves_refused(moves, [message])
}

test "the server doesn't start on a file of moves that was cut short" with scenarios {
  sale = "bella,2026-03-02T15:00,town-market,"
  (moves, line) = each((sample.cut_text(sale).0 + sale, 10), (copy sample.trim_end(), 14))
  message = "line {line}: the file may have been cut short, and has to end with a newline"
  expect_moves_refused(moves, [message])
}

test "wherever a line of moves is cut, the error has its number and says why" with scenarios {
  lines = ["note,animal,time,from,to\n", "\r\n", "\"vu\n", "à pied\",a,2026-01-01T00:00,x,farm\r\n"]
  at = each(0..lines.size)
  moves = concat([lines[..at].join(""), lines[at].bytes[..each(1..lines[at].size)]])
  expect_moves_refused(moves, ["line {at + 1}: the file may have been cut short"])
}

test "the server doesn't start if two premises differ only in case" with scenarios {
  moves = sample
    .replace("brook-farm,town-market", "brook-farm,Town-Market")
    .replace("town-market,moor-farm", "Town-Market,moor-farm")
  expect_moves_refused(moves, ["line 9:", "town-market", "Town-Market"])
}

test "the server doesn't start if two animals differ only in case" with scenarios {
  expect_moves_refused(sample.replace("daisy,2026-03", "Daisy,2026-03"), [
    "line 12:", "daisy", "Daisy",
  ])
}

test "an animal isn't compared with a premises, and commands match names exactly" with scenarios {
  moves = concat([sample, "Hill-Farm,2026-01-11T06:00,,hill-farm\n"])
  with_market_listed(moves, () => {
    expect ask("a", "records") == ["records 7 animals 5 premises until 2026-04-30T12:00"]
    expect ask("a", "history Bella\nhistory hill-farm\nanimals t Hill-Farm")
      == ["refused unknown-animal", "refused unknown-animal", "refused unknown-premises"]
  })
}

test "the server doesn't start if a dash is written for a blank" with scenarios {
  dashed = sample.replace(",,", ",-,").replace(",\n", ",-\n")
  expect_moves_refused("{dashed}kit,2026-04-30T18:00,-,glen-farm\n", [
    "line 2: a name is",
    "needs a letter or a digit",
  ])
}

// The sample with a column of notes, which is blank except on the given lines.
fn sample_and_notes(note: [u8], on_lines: [Int]) -> List<u8> {
  var moves = List<u8>()
  for at, line in sample.lines() {
    cell: [u8] = if on_lines.has(at + 1) { note } else if at == 0 { "note" } else { "" }
    moves.append(concat([line, ",", cell, "\n"]))
  }

  moves
}

test "the server doesn't start if two ditto marks hide a move" with scenarios {
  expect_moves_refused(sample_and_notes("\"", [11, 12]), ["line 11:"])
}

test "the server doesn't start if a quote isn't closed" with scenarios {
  expect_moves_refused(sample_and_notes("\"", [11]), ["a quote isn't closed, on line 11"])
}

test "the server doesn't start if a note isn't UTF-8" with scenarios {
  expect_moves_refused(sample_and_notes([0xe9], [11]), ["moves.csv", "isn't UTF-8 text"])
}

test "a note on one line may have commas and quotes" with scenarios {
  with_market_listed(sample_and_notes(`"lot 4, ""sold"""`, [11]), () => {
    expect ask("a", "records") == ["records 6 animals 5 premises until 2026-04-30T12:00"]
  })
}

test "the server doesn't start on a transit list that's bad or unreadable" with scenarios {
  (file, message) =
    each(("transit.txt", "the transit list, line 2:"), ("missing.txt", "missing.txt"))
  expect_refusal(sample, "town-market\ntown market\n", "--transit {file}", [message])
}

test "the server doesn't start if the transit list has a line of dashes" with scenarios {
  message = "the transit list, line 2: a name is"
  expect_refusal(sample, "town-market\n--\n", "--transit transit.txt", [message])
}

test "a listed name that no move has gets one warning, and the server starts" with scenarios {
  with_transit_list(sample, untidy_list.repeat(each(1, 2)), () => {
    [warning] = scenarios.server_log(0).filter(line => line.contains("transit list")) else {
      panic("there has to be one warning")
    }

    expect warning.contains("twon-mart")
    expect ask("a", "records") == ["records 6 animals 5 premises until 2026-04-30T12:00"]
  })
}

test "the transit list matches names exactly" with scenarios {
  with_transit_list(rose_left_at_market, "Town-Market\nTOWN-MARKET\n", () => {
    expect scenarios.server_log(0).count(line => line.contains("transit list")) == 2
    expect ask("a", "history rose")[0] == "history rose 2 stays 0 gaps"
  })
}
