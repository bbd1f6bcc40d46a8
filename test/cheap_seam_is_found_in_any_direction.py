#!/usr/bin/env python3
"""On a busy machine, SEAMS still finds a seam that pulls in nothing, however many of the other
lines would pull in a long string of bones. The dig is turned four ways, to change their order."""
from driver import check_row, connect, on_a_quarter_of_a_core, running, seams
from string_of_bones import map_string_bone, plan_jacket

for turn in [(1, 0), (0, 1), (-1, 0), (0, -1)]:
    with running("data%d%d" % turn) as server:
        console = connect()
        plan_jacket(console, turn)
        for i in range(1_500):
            map_string_bone(console, i, turn)

        with on_a_quarter_of_a_core(server):
            rows = seams(console, "j")

        assert rows, "no seam was listed"
        _, weights, breaks = rows[0]
        assert sorted(weights.split(" + ")) == ["11 kg", "146 kg"] and breaks == "breaks a/2", rows
        check_row(console, "j", rows[0])
