// These tests run the real main on a simulated network and clock.
import server/scenarios { checkpoint, send_sigterm, write_bytes }

const sample: [u8] = embed "../examples/moves.csv"

fn with_server(moves: [u8], scenario: fn()) {
  scenarios.run(
    main,
    settings: ["--listen", "127.0.0.1:8090", "--records", "moves.csv"],
    files: [("moves.csv", moves)],
    scenario,
  )
}

// Sends a line on the named connection, which stays open, and returns the lines that come back.
fn ask(connection: Str, request: Str) -> List<Text> {
  write_bytes(connection, "{request}\n", 1s).bytes().utf8_lossy().lines().map(line => copy line)
}

test "the server says what its records cover" with scenarios {
  with_server(sample, () => {
    expect ask("a", "records") == ["records 6 animals 5 premises until 2026-04-30T12:00"]
  })
}

test "an animal's history has its stays and its gaps" with scenarios {
  with_server(sample, () => {
    expect ask("a", "history ivy") == [
      "history ivy 3 stays 1 gaps",
      "history-stay ivy brook-farm 2026-01-10T06:00/2026-01-10T06:00",
      "history-stay ivy moor-farm 2026-04-10T07:59/2026-04-10T07:59",
      "history-stay ivy vale-farm 2026-04-10T08:00/2026-04-30T12:00",
      "history-gap ivy after brook-farm 2026-01-10T06:00 before moor-farm 2026-04-10T08:00",
    ]
    expect ask("a", "history nobody\nhistory")
      == ["refused unknown-animal", "refused bad-arguments"]
  })
}

test "a gap says when it has no start, or lies between a death and a birth" with scenarios {
  with_server(
    "animal,time,from,to\ncow,2026-01-01T09:00,farm,\ncow,2026-02-01T09:00,,farm\n",
    () => {
      expect ask("a", "history cow").last_items(2) == [
        "history-gap cow after ? ? before farm 2026-01-01T09:00",
        "history-gap cow after (death) 2026-01-01T09:00 before (birth) 2026-02-01T09:00",
      ]
    },
  )
}

test "a line that isn't a command closes the connection" with scenarios {
  with_server(sample, () => {
    reply = write_bytes("a", "moo\nrecords\n", 1s)
    expect reply.bytes() == "bye not-a-command\n" and reply.is_closed()
    expect ask("b", "x".repeat(600)) == ["bye line-too-long"]
  })
}

test "the server doesn't start on bad records" with scenarios {
  (moves, message) = each(
    ("animal,time,from,to\n", "there are no moves"),
    ("animal,time,from,to\nbella,yesterday,,hill-farm\n", "line 2: a time is written as"),
  )
  scenarios.run(main, autostart: false, files: [("moves.csv", moves)], () => {
    since = checkpoint()
    _ = scenarios.run_command("--listen 127.0.0.1:8090 --records moves.csv")
    expect since.exit_codes() == [1] and since.was_logged(message)
  })
}

test "a shutdown doesn't wait for an idle officer" with scenarios {
  with_server(sample, () => {
    _ = ask("a", "records")
    since = checkpoint()
    send_sigterm()
    expect since.exit_codes() == [0]
    expect checkpoint().at - since.at < 1000
  })
}
