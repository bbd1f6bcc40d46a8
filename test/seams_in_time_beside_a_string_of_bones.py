#!/usr/bin/env python3
"""Times SEAMS on the built server, where most lines leave a side that pulls in a diagonal string of
bones, one after another. The server is slowed, so that no machine passes just by being fast."""
from driver import ask, connect, disc, on_a_quarter_of_a_core, seams, start

server = start()
try:
    console = connect()
    ask(console, "BONE a 0 100 -100,0 100,0 100,20 -100,20")
    ask(console, "BREAK a 0,0 0,9")
    for k in range(5):
        y = 150 + 400 * k
        ask(console, f"BONE b{k} 0 100 55,{y} 70,{y} 70,{y + 300} 55,{y + 300}")
    ask(console, "OPEN j")
    ask(console, "ADD j a/2 b0 b1 b2 b3 b4", "OK j open, 6 pieces, 171 kg")

    # The string gets longer, and the bed beside it smaller.
    in_string = 0
    for i in range(8_400):
        ask(console, f"BONE n{i} 0 100 {disc(-1_000 - i % 100 * 150, 25_000 + i // 100 * 150, 60)}")
    for length in [1_500, 3_000, 5_000]:
        for i in range(in_string, length):
            if i >= 1_500:
                ask(console, f"ERASE n{9_899 - i}")
            ask(console, f"BONE c{i} 0 100 {disc(-100 - 190 * i, 2_150 + 190 * i, 60)}")
        in_string = length

        with on_a_quarter_of_a_core(server):
            best = seams(console, "j")[0]
        assert best == ["0,0 100,100", "146 kg + 11 kg", "breaks a/2"]
        assert ask(console, f"SEAMS j {best[0]}")[1].rstrip().split("  ") == best
finally:
    server.kill()
