#!/usr/bin/env python3
"""Times SEAMS on the built server, where most lines leave a side that pulls in a diagonal string of
bones, one after another. The server is slowed, so that no machine passes just by being fast."""
from driver import ask, check_row, connect, disc, on_a_quarter_of_a_core, running, seams
from string_of_bones import map_string_bone, plan_jacket

with running() as server:
    console = connect()
    plan_jacket(console)

    # The string gets longer, and the bed beside it smaller.
    in_string = 0
    for i in range(8_400):
        ask(console, f"BONE n{i} 0 100 {disc(-1_000 - i % 100 * 150, 25_000 + i // 100 * 150, 60)}")
    for length in [1_500, 3_000, 5_000]:
        for i in range(in_string, length):
            if i >= 1_500:
                ask(console, f"ERASE n{9_899 - i}")
            map_string_bone(console, i)
        in_string = length

        with on_a_quarter_of_a_core(server):
            best = seams(console, "j")[0]
        assert best == ["0,0 100,100", "146 kg + 11 kg", "breaks a/2"]
        check_row(console, "j", best)
