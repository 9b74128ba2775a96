#!/usr/bin/env python3
"""Fills a connection's room on the built server, with traces of a million animals each.

PROGRAM is the server and PORT a free port.
"""
import os
import socket
import subprocess

PORT = int(os.environ["PORT"])


def ask(request):
    """Returns the last line of the answer. The others are too many to look at."""
    officer.sendall(f"{request}\n".encode())
    tail = b""
    while chunk := officer.recv(1 << 20):
        tail = (tail + chunk)[-200:]
        last = tail.decode().splitlines()[-1]
        if tail.endswith(b"\n") and last.split()[0] in ("done", "ended", "closed", "refused"):
            return last
    raise AssertionError(f"the connection ended during {request!r}")


def the_herd_fits(name):
    last = ask(f"trace {name} forward herd big-farm 2026-01-01 2026-01-01 0")
    if last == f"ended {name} out-of-room":
        return False
    assert last == f"done {name} 1000000 animals 0 gaps at-limit", last
    return True


with open("moves.csv", "w") as out:
    out.write("animal,time,from,to\n")
    out.writelines(f"a{animal},2026-01-01T00:00,,big-farm\n" for animal in range(1_000_000))

server = subprocess.Popen(
    [os.environ["PROGRAM"], "--listen", f"127.0.0.1:{PORT}", "--records", "moves.csv"],
    stdout=subprocess.PIPE,
)
try:
    assert server.stdout.readline().startswith(b"listening on")
    officer = socket.create_connection(("127.0.0.1", PORT), timeout=300)
    assert ask("trace s forward animal a0 2026-01-01 2026-01-01 0") == "done s 1 animals 0 gaps at-limit"
    assert ask("stop s a0") == "done s 1 animals 0 gaps at-limit"

    names = [f"t{n}" for n in range(1, 41)]
    held = [name for name in names if the_herd_fits(name)]
    assert 10 <= len(held) < 40 and held == names[: len(held)], held

    # A trace that ended is as if closed, and closing others makes room for it.
    ended = names[len(held)]
    assert ask(f"widen {ended} 1") == "refused unknown-trace"
    for name in held[:2]:
        assert ask(f"close {name}") == f"closed {name}"
    assert the_herd_fits(ended)

    for name in held[2:] + [ended]:
        assert ask(f"close {name}") == f"closed {name}"
    assert ask("widen s 1") == "done s 1 animals 0 gaps exhausted"
finally:
    server.kill()
    server.wait()
