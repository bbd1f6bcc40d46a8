#!/usr/bin/env python3
"""Times SEAMS on the built server, where the cost is in the jacket's own pieces. Its limits on lines
and on steps count each piece alike, so they don't keep these searches short."""
import math

from driver import ask, check_row, connect, disc, running, seams


def ring_of_breaks(console):
    """The block is split off at each of 1,600 breaks, and every piece is compared with them all."""
    ask(console, "SET margin 1")
    for i in range(1_600):
        east, north = math.cos(i * math.tau / 1_600), math.sin(i * math.tau / 1_600)

        def at(out, aside):
            radius = 400_000 + out
            return f"{round(radius * east - aside * north)},{round(radius * north + aside * east)}"

        ask(console, f"BONE r{i} 0 10 {at(-100, -10)} {at(100, -10)} {at(100, 10)} {at(-100, 10)}")
        ask(console, f"BREAK r{i} {at(0, -20_000)} {at(0, 20_000)}")
    return [f"r{i}/1" for i in range(1_600)]


def stack_of_stumps(console):
    """Each of 100 pieces has 62 breaks, which are looked through again for every line."""
    for i in range(100):
        ask(console, f"BONE d{i} 0 100 {disc(0, 0, 5_000)}")
        for k in range(62):
            piece = f"d{i}/{2 * k - 1}" if k else f"d{i}"
            ask(console, f"BREAK {piece} {4_700 - 5 * k},0 {4_700 - 5 * k},9")
    return [f"d{i}/123" for i in range(100)]


for lay_out in [ring_of_breaks, stack_of_stumps]:
    with running(lay_out.__name__):
        console = connect()
        pieces = lay_out(console)
        ask(console, "OPEN j")
        for first in range(0, len(pieces), 450):
            shown = ask(console, f"ADD j {' '.join(pieces[first:first + 450])}")
        assert shown[0].startswith(f"OK j open, {len(pieces):,} pieces")

        for row in seams(console, "j")[:1]:
            check_row(console, "j", row)
