#!/usr/bin/env python3
"""Times SEAMS on the built server, in quarries where a search that went on to its end wouldn't
answer in time."""
from driver import ask, connect, disc, seams, start


def expect_exact(console, rows):
    for row in rows:
        assert ask(console, f"SEAMS j {row[0]}")[1].rstrip().split("  ") == row


def string_of_bones(console, in_string, beside):
    """Most lines leave a side that pulls in a diagonal string, one bone after another."""
    ask(console, "BONE a 0 100 -100,0 100,0 100,20 -100,20")
    ask(console, "BREAK a 0,0 0,9")
    for k in range(5):
        y = 150 + 400 * k
        ask(console, f"BONE b{k} 0 100 55,{y} 70,{y} 70,{y + 300} 55,{y + 300}")
    for i in range(in_string):
        ask(console, f"BONE c{i} 0 100 {disc(-100 - 190 * i, 2_150 + 190 * i, 60)}")
    for i in range(beside):
        ask(console, f"BONE n{i} 0 100 {disc(-1_000 - i % 100 * 150, 25_000 + i // 100 * 150, 60)}")
    ask(console, "OPEN j")
    ask(console, "ADD j a/2 b0 b1 b2 b3 b4", "OK j open, 6 pieces, 171 kg")

    rows = seams(console, "j")
    assert rows[0] == ["0,0 100,100", "146 kg + 11 kg", "breaks a/2"]
    expect_exact(console, rows[:1])


server = start()
try:
    string_of_bones(connect(), 3_000, 6_900)
finally:
    server.kill()
