#!/usr/bin/env python3
"""Fills a connection's room on the built server, with traces of a million animals each.

PROGRAM is the server and PORT a free port.
"""
import os
import socket
import subprocess

PORT = int(os.environ["PORT"])


def last_lines(request, last_words):
    """Returns the last few lines of the answer. The others are too many to look at."""
    officer.sendall(f"{request}\n".encode())
    tail = b""
    while chunk := officer.recv(1 << 20):
        tail = (tail + chunk)[-400:]
        lines = tail.decode().splitlines()
        if tail.endswith(b"\n") and lines[-1].split()[0] in last_words:
            return lines
    raise AssertionError(f"the connection ended during {request!r}")


def ask(request):
    return last_lines(request, ("done", "ended", "closed", "refused"))[-1]


def places_reply(name):
    return [
        f"places {name} 1 premises 1000000 animals at 2026-01-01T00:00",
        f"place {name} big-farm circle 0 1000000 present 0 dead 0 unknown",
    ]


def the_herd_fits(name):
    trace = f"trace {name} forward herd big-farm 2026-01-01 2026-01-01 0"
    lines = last_lines(f"{trace}\nplaces {name}", ("place", "refused"))
    if lines[-2:] == [f"ended {name} out-of-room", "refused unknown-trace"]:
        return False
    assert lines[-3:] == [f"done {name} 1000000 animals 0 gaps at-limit", *places_reply(name)], lines
    return True


with open("moves.csv", "w") as out:
    out.write("animal,time,from,to\n")
    out.writelines(f"a{animal},2026-01-01T00:00,,big-farm\n" for animal in range(1_000_000))

server = subprocess.Popen(
    [os.environ["PROGRAM"], "--listen", f"127.0.0.1:{PORT}", "--records", "moves.csv"],
    stdout=subprocess.PIPE,
)
try:
    assert server.stdout.readline().startswith(b"listening on")
    officer = socket.create_connection(("127.0.0.1", PORT), timeout=300)
    assert ask("trace s forward animal a0 2026-01-01 2026-01-01 0") == "done s 1 animals 0 gaps at-limit"
    assert ask("stop s a0") == "done s 1 animals 0 gaps at-limit"

    names = [f"t{n}" for n in range(1, 41)]
    held = [name for name in names if the_herd_fits(name)]
    assert 10 <= len(held) < 40 and held == names[: len(held)], held

    # With the room full, a list is still whole, and no line of a running trace comes among its own.
    officer.sendall(b"widen s 0\nanimals t1 big-farm\n")
    with officer.makefile("r") as lines:
        assert lines.readline() == "widened s 0\n"
        assert lines.readline() == "animals t1 big-farm 1000000 animals at 2026-01-01T00:00\n"
        for animal in sorted(f"a{animal}" for animal in range(1_000_000)):
            assert lines.readline() == f"animal t1 {animal} circle 0 present since 2026-01-01T00:00\n"
        assert lines.readline() == "done s 1 animals 0 gaps at-limit\n"
    assert last_lines("places t1 2025-12-31", ("places", "refused")) == [
        "places t1 0 premises 0 animals at 2025-12-31T23:59"
    ]
    for request in ["places t1", "places t1 2026-01-01"]:
        assert last_lines(request, ("place", "refused")) == places_reply("t1")

    # A trace that ended is as if closed, and closing others makes room for it.
    ended = names[len(held)]
    assert ask(f"widen {ended} 1") == "refused unknown-trace"
    for name in held[:2]:
        assert ask(f"close {name}") == f"closed {name}"
    assert the_herd_fits(ended)

    for name in held[2:] + [ended]:
        assert ask(f"close {name}") == f"closed {name}"
    assert ask("widen s 1") == "done s 1 animals 0 gaps exhausted"
finally:
    server.kill()
    server.wait()
