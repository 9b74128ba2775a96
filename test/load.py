#!/usr/bin/env python3
"""Runs the built server on a made-up region, for what a simulation can't show: real sockets,
a stop that arrives in the middle of a stream, slow readers, and speed.

PROGRAM is the server and PORT a free port. ANIMALS sets the size of the region.
"""
import datetime
import os
import random
import socket
import subprocess
import threading
import time

ANIMALS = int(os.environ.get("ANIMALS", 50_000))
PORT = int(os.environ["PORT"])
YEAR = "2026-01-01 2026-12-31"


def write_moves(path):
    """Herds of 200, sales through markets, a large feedlot, and one move in a hundred missing."""
    rng = random.Random(1)
    days = [datetime.date(2026, 1, 1) + datetime.timedelta(n) for n in range(365)]
    with open(path, "w") as out:
        out.write("animal,time,from,to\n")
        for animal in range(ANIMALS):
            here = f"farm{rng.randrange(ANIMALS // 200)}"
            out.write(f"cow{animal},2025-06-01T06:00,,{here}\n")
            for day in sorted(rng.sample(days, rng.randrange(4))):
                market = f"market{rng.randrange(ANIMALS // 20_000 + 1)}"
                buyer = "feedlot" if rng.random() < 0.05 else f"farm{rng.randrange(ANIMALS // 200)}"
                for hour, to in [(rng.randrange(6, 12), market), (rng.randrange(13, 19), buyer)]:
                    if rng.random() > 0.01:
                        out.write(f"cow{animal},{day}T{hour:02}:{rng.randrange(60):02},{here},{to}\n")
                    here = to

        # A relay, in which each calf meets only the one before it and the one after it.
        for calf in range(1002):
            moved = datetime.datetime(2026, 1, 1) + datetime.timedelta(hours=calf)
            out.write(f"calf{calf},2025-06-01T06:00,,pen{calf}\n")
            out.write(f"calf{calf},{moved:%Y-%m-%dT%H:%M},pen{calf},pen{calf + 1}\n")

        # A yard, where each steer overlaps with the next, so that every circle comes back to it.
        # Each heifer is first seen leaving it, later on, and so may have met any of the steers.
        for steer in range(1001):
            arrived = datetime.datetime(2026, 1, 1) + datetime.timedelta(hours=steer)
            left = arrived + datetime.timedelta(minutes=90)
            out.write(f"steer{steer},{arrived:%Y-%m-%dT%H:%M},,yard\n")
            out.write(f"steer{steer},{left:%Y-%m-%dT%H:%M},yard,\n")
        for heifer in range(70_000):
            out.write(f"heifer{heifer},2026-06-01T09:00,yard,\n")


class Officer:
    def __init__(self):
        self.socket = socket.socket()
        # With a small buffer, the server can't finish a large trace long before we've read it.
        self.socket.setsockopt(socket.SOL_SOCKET, socket.SO_RCVBUF, 128 << 10)
        self.socket.settimeout(300)
        self.socket.connect(("127.0.0.1", PORT))
        self.lines = self.socket.makefile("r")

    def send(self, *requests):
        self.socket.sendall("".join(f"{request}\n" for request in requests).encode())

    def read_until(self, start):
        for line in self.lines:
            yield line
            if line.startswith(start):
                return
        raise AssertionError(f"the connection ended before {start!r}")


class Desk:
    """What an officer has learned from one trace's lines."""

    def __init__(self):
        self.circles = {}
        self.ruled_out = []  # what no chain may say, now that a stop or an exclusion is confirmed

    def follow(self, lines):
        """Checks that no chain goes through a confirmed cut, and returns each animal's circle."""
        for line in lines:
            kind, _, word, *_ = line.split(maxsplit=3)
            if kind in ("contact", "rerouted"):
                assert not any(words in line for words in self.ruled_out), line
                self.circles[word] = line.count("|") - 1
            elif kind == "dropped":
                del self.circles[word]
            elif kind == "stopped":
                self.ruled_out.append(f" with {word} ")
            elif kind == "excluded":
                self.ruled_out.append(f" at {word} ")
        return self.circles


def trace_to_midstream(officer, desk):
    """Starts a large trace, and reads as far as the first line of circle 2, which it returns."""
    officer.send(f"trace t forward herd farm0 {YEAR} 1000")
    for line in officer.read_until("done t"):
        desk.follow([line])
        if " circle 2 |" in line:
            return line
    raise AssertionError("the trace has no circle 2")


def a_stop_in_midstream_ends_as_if_it_had_come_first():
    officer, desk = Officer(), Desk()
    branch = trace_to_midstream(officer, desk).split(" | ")[2].split()[0]
    officer.send(f"stop t {branch}")
    before = list(officer.read_until(f"stopped t {branch}\n"))
    assert not any(line.startswith("done") for line in before), "the stop waited for the trace"
    desk.follow(before)
    circles = desk.follow(officer.read_until("done t"))

    fresh = Officer()
    fresh.send(f"trace t forward herd farm0 {YEAR} 0", f"stop t {branch}", "widen t 1000")
    fresh.socket.shutdown(socket.SHUT_WR)  # The trace has to finish even so.
    *lines, goodbye = fresh.lines
    assert Desk().follow(lines) == circles and goodbye == "bye closed\n"
    assert len(circles) > ANIMALS * 0.9


def an_exclusion_in_midstream_ends_as_if_it_had_come_first():
    officer, desk = Officer(), Desk()
    trace_to_midstream(officer, desk)
    officer.send("exclude t market0", "places t")
    officer.socket.shutdown(socket.SHUT_WR)  # The list has to come even so.
    before = list(officer.read_until("excluded t market0\n"))
    assert not any(line.startswith("done") for line in before), "the exclusion waited for the trace"
    after = list(officer.read_until("done t"))
    assert any(line.startswith("rerouted") for line in after)
    circles = desk.follow(before + after)
    heading, *places, goodbye = officer.lines
    assert heading.startswith(f"places t {len(places)} premises {len(circles)} animals at ")
    assert goodbye == "bye closed\n"

    fresh = Officer()
    fresh.send(f"trace t forward herd farm0 {YEAR} 0", "exclude t market0", "widen t 1000")
    fresh.send(*(f"animals t {place.split()[2]}" for place in places))
    fresh.socket.shutdown(socket.SHUT_WR)
    counted = [line.split() for line in fresh.lines if line.startswith("animal ")]
    assert sorted((words[2], int(words[4])) for words in counted) == sorted(circles.items())


def an_earlier_list_has_each_animal_where_its_moves_put_it():
    noon = "2026-07-01T12:00"  # Some animals are at market.
    officer = Officer()
    officer.send(f"trace t forward herd farm0 {YEAR} 1000", f"places t {noon}")
    circles = Desk().follow(officer.read_until("done t"))
    heading = officer.lines.readline()
    assert heading.endswith(f" premises {len(circles)} animals at {noon}\n")
    counted = []
    for place in [officer.lines.readline().split()[2] for _ in range(int(heading.split()[2]))]:
        officer.send(f"animals t {place} {noon}")
        count = int(officer.lines.readline().split()[3])
        counted += [(place, officer.lines.readline()) for _ in range(count)]

    latest, next_start = {}, {}
    with open("moves.csv") as rows:  # Each animal's moves are in order.
        next(rows)
        for row in rows:
            animal, minute, start, to = row.rstrip().split(",")
            if minute <= noon:
                latest[animal] = (to, minute)
            else:
                next_start.setdefault(animal, start)
    expected = []
    for animal, circle in circles.items():
        place, since = latest[animal]
        status = "present" if next_start.get(animal, place) == place else "unknown"
        expected.append((place, f"animal t {animal} circle {circle} {status} since {since}\n"))
    assert sorted(counted) == sorted(expected)


def a_small_trace_is_not_held_up_by_a_large_one():
    officer = Officer()
    officer.send(f"trace large backward herd feedlot {YEAR} 1000", f"trace small forward animal cow0 {YEAR} 1")
    assert not any(line.startswith("done large") for line in officer.read_until("done small"))
    officer.send("close large", "records")
    list(officer.read_until("closed large"))
    assert officer.lines.readline().startswith("records ")


def the_longest_chain_is_followed_to_the_limit():
    officer = Officer()
    officer.send(f"trace t forward animal calf0 {YEAR} 1000")
    for line in officer.read_until("contact t calf1000 circle 1000 "):
        pass
    assert line.count("|") == 1001
    assert officer.lines.readline() == "done t 1001 animals 0 gaps at-limit\n"


def a_trace_that_keeps_coming_back_to_many_gaps_finishes():
    officer = Officer()
    officer.send(f"trace t forward animal steer0 {YEAR} 1000")
    for line in officer.read_until("done t"):
        pass
    assert line == "done t 1001 animals 70000 gaps at-limit\n"


def many_officers_are_served_while_one_does_not_read():
    stalled = Officer()
    stalled.send(f"trace t forward herd feedlot {YEAR} 1000")
    answers = []

    def trace():
        officer = Officer()
        officer.send(*(f"trace t{n} forward animal cow{n} {YEAR} 1" for n in range(8)))
        officer.socket.shutdown(socket.SHUT_WR)
        answers.append(sorted(officer.lines))

    threads = [threading.Thread(target=trace) for _ in range(25)]
    for thread in threads:
        thread.start()
    for thread in threads:
        thread.join()
    assert len(answers) == 25 and all(answer == answers[0] for answer in answers)
    assert sum(line.startswith("done") for line in answers[0]) == 8
    stalled.socket.close()


def an_officer_who_stops_sending_is_told_goodbye():
    trace = f"trace t forward animal calf0 {YEAR} 2\n"
    finished = "done t 3 animals 0 gaps at-limit\n"
    for sent, ending in [
        ("", ["bye closed\n"]),
        (trace, [finished, "bye closed\n"]),
        ("records", ["bye unfinished-line\n"]),
        (trace + "stop t calf1", [finished, "bye unfinished-line\n"]),
    ]:
        officer = Officer()
        officer.socket.sendall(sent.encode())
        officer.socket.shutdown(socket.SHUT_WR)
        lines = list(officer.lines)
        assert lines[-2:] == ending, (sent, lines)


def a_shutdown_ends_a_running_trace():
    officer = Officer()
    officer.send(f"trace t forward herd farm0 {YEAR} 1000")
    list(officer.read_until("contact t"))
    server.terminate()
    rest = list(officer.lines)
    assert rest[-1] == "bye shutting-down\n" and not any(line.startswith("done") for line in rest)
    officer.socket.shutdown(socket.SHUT_WR)
    assert server.wait(10) == 0


def the_server_starts():
    assert server.stdout.readline().startswith(b"listening on")


write_moves("moves.csv")
server = subprocess.Popen(
    [os.environ["PROGRAM"], "--listen", f"127.0.0.1:{PORT}", "--records", "moves.csv"],
    stdout=subprocess.PIPE,
)
try:
    for check in [
        the_server_starts,
        a_stop_in_midstream_ends_as_if_it_had_come_first,
        an_exclusion_in_midstream_ends_as_if_it_had_come_first,
        an_earlier_list_has_each_animal_where_its_moves_put_it,
        a_small_trace_is_not_held_up_by_a_large_one,
        the_longest_chain_is_followed_to_the_limit,
        a_trace_that_keeps_coming_back_to_many_gaps_finishes,
        many_officers_are_served_while_one_does_not_read,
        an_officer_who_stops_sending_is_told_goodbye,
        a_shutdown_ends_a_running_trace,
    ]:
        start = time.monotonic()
        check()
        print(f"{check.__name__}: {time.monotonic() - start:.1f} s", flush=True)
finally:
    server.kill()
    server.wait()
