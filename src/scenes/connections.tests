// How a connection's lines are read, and when the server says `bye`.
import server/scenarios { checkpoint, send_sigterm, wait, write_bytes }
import ../main { ask, with_server }
import ./samples { hill_farm_in_march, sample }

test "a line that isn't a command closes the connection" with scenarios {
  with_server(sample, () => {
    reply = write_bytes("a", "moo\nrecords\n", 1s)
    expect reply.bytes() == "bye not-a-command\n" and reply.is_closed()
    expect ask("b", "x".repeat(600)) == ["bye line-too-long"]
  })
}

test "a typing mistake doesn't cost an officer their open traces" with scenarios {
  with_server(sample, () => {
    _ = ask("a", "trace t {hill_farm_in_march} 0")
    expect ask("a", "stpo t bella\n\nclose t")
      == ["refused not-a-command", "refused not-a-command", "closed t"]
  })
}

test "a browser is told goodbye, and none of its lines is carried out" with scenarios {
  with_server(sample, () => {
    reply = write_bytes("a", "{each("GET", "history")} / HTTP/1.1\r\n\r\nrecords\n", 1s)
    expect reply.bytes() == "bye closed\n" and reply.is_closed()
  })
}

test "a line may have 512 bytes, and may end with CR LF" with scenarios {
  with_server(sample, () => {
    ending = each("", "\r")
    expect ask("a", "close t".pad_end(512) + ending) == ["refused unknown-trace"]
    expect ask("a", "close t".pad_end(513) + ending) == ["bye line-too-long"]
  })
}

test "a trace carries on while the longest line waits for the LF of its CR LF" with scenarios {
  with_server(sample, () => {
    sent = "trace t {hill_farm_in_march} 0\n{"close t".pad_end(512)}\r"
    expect write_bytes("a", sent, 1s).bytes().ends_with("done t 2 animals 0 gaps at-limit\n")
    expect ask("a", "") == ["closed t"]
  })
}

test "wherever a line is split, traces carry on, and it's answered once it's whole" with scenarios {
  with_server(sample, () => {
    line = "close t".pad_end(each(7, 511, 512)) + each("\n", "\r\n")
    split = each(1, line.size - 3, line.size - 2, line.size - 1)
    first = write_bytes("a", "trace t {hill_farm_in_march} 0\n{line[..split]}", 1s)
    expect first.bytes().ends_with("done t 2 animals 0 gaps at-limit\n")
    expect write_bytes("a", line[split..], 1s).bytes() == "closed t\n"
  })
}

test "an officer may pause for up to an hour, but only with a trace open" with scenarios {
  with_server(sample, () => {
    _ = ask("tracing", "trace t {hill_farm_in_march} 0")
    _ = ask("browsing", "records")
    wait(59m)
    expect write_bytes("browsing", "", 1s).bytes() == "bye idle\n"
    expect ask("tracing", "widen t 1").first() == "widened t 1"
    wait(61m)
    expect write_bytes("tracing", "", 1s).bytes() == "bye idle\n"
  })
}

test "a shutdown doesn't wait for an idle officer" with scenarios {
  with_server(sample, () => {
    _ = ask("a", "records")
    since = checkpoint()
    send_sigterm()
    expect since.exit_codes() == [0]
    expect checkpoint().at - since.at < 1000
    expect write_bytes("a", "", 1s).bytes() == "bye shutting-down\n"
  })
}
