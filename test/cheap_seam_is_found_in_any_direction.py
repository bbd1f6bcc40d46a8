#!/usr/bin/env python3
"""On a busy machine, SEAMS still finds a seam that pulls in nothing, however many of the other
lines would pull in a long string of bones. The dig is turned four ways, to change their order."""
from driver import ask, connect, disc, on_a_quarter_of_a_core, seams, start

for east, north in [(1, 0), (0, 1), (-1, 0), (0, -1)]:
    def turned(x, y):
        return x * east - y * north, x * north + y * east

    def points(*corners):
        return " ".join("%d,%d" % turned(x, y) for x, y in corners)

    server = start(f"data{east}{north}")
    try:
        console = connect()
        ask(console, f"BONE a 0 100 {points((-100, 0), (100, 0), (100, 20), (-100, 20))}")
        ask(console, f"BREAK a {points((0, 0), (0, 9))}")
        for k in range(5):
            y = 150 + 400 * k
            ask(console, f"BONE b{k} 0 100 {points((55, y), (70, y), (70, y + 300), (55, y + 300))}")
        ask(console, "OPEN j")
        ask(console, "ADD j a/2 b0 b1 b2 b3 b4", "OK j open, 6 pieces")
        for i in range(1_500):
            ask(console, f"BONE c{i} 0 100 {disc(*turned(-100 - 190 * i, 2_150 + 190 * i), 60)}")

        with on_a_quarter_of_a_core(server):
            rows = seams(console, "j")

        assert rows, "no seam was listed"
        line, weights, breaks = rows[0]
        assert sorted(weights.split(" + ")) == ["11 kg", "146 kg"] and breaks == "breaks a/2", rows
        assert ask(console, f"SEAMS j {line}")[1].rstrip().split("  ") == rows[0]
    finally:
        server.kill()
        server.wait()
