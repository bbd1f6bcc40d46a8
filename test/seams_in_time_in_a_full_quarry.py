#!/usr/bin/env python3
"""Times SEAMS on the built server, in a quarry that's laid out to slow it down."""
import time

from driver import ask, connect, disc, running, seams


def split_at_best_seam(console, jacket, new):
    line, weights, breaks = seams(console, jacket)[0]
    heading, *halves = ask(console, f"SPLIT {jacket} {line} {new}")
    assert heading == f"OK split {jacket}, breaking {breaks.removeprefix('breaks ')}\n"
    assert " + ".join(half.split(", ")[2] for half in halves) == weights
    return heading


with running():
    console = connect()

    # A bed of 9,700 bones lies past a break. It's pulled in by the north side of any line across b.
    ask(console, "BONE a 0 100 -1000,0 100,0 100,100 -1000,100")
    ask(console, "BREAK a 0,0 0,9")
    ask(console, "BONE b 0 100 -250,400 -50,400 -50,9900 -250,9900")
    for i in range(9_700):
        ask(console, f"BONE bed{i} 0 100 {disc(200 + i % 100 * 300, 9_800 + i // 100 * 300)}")
    ask(console, "OPEN edge")
    ask(console, "ADD edge a/1 b", "OK edge open, 2 pieces")
    split_at_best_seam(console, "edge", "edge2")
    for name in ["edge", "edge2"]:
        ask(console, f"DISCARD {name}")

    ask(console, "OPEN bed")
    ask(console, "ADD bed bed9699", "OK bed open, 9,70")
    seams(console, "bed")

    # The largest jacket for which every line is tried, given the time: 100 pieces, 10 m across.
    # Every line breaks them all.
    for i in range(100):
        ask(console, f"BONE d{i} 0 100 {disc(-50_000, 0, 5_000, i / 1_000)}")
    ask(console, "OPEN stack")
    ask(console, "ADD stack d0", "OK stack open, 100 pieces")

    # Another console is answered while that search runs.
    searcher = connect()
    searcher.write("SEAMS stack\n")
    searcher.flush()
    time.sleep(0.1)
    began = time.monotonic()
    ask(console, "OPEN meanwhile")
    answered = time.monotonic()
    assert searcher.readline() == "OK 1 seam\n"
    assert answered - began < time.monotonic() - answered

    assert split_at_best_seam(console, "stack", "stack2").count(",") == 100
