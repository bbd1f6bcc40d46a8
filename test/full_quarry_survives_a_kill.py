#!/usr/bin/env python3
"""Fills the built server to its quotas over real sockets, kills it, and reads the quarry back."""
from driver import ask, connect, disc, running, seams

with running():
    console = connect()

    # A bone bed so dense that any one bone pulls in all the rest.
    for i in range(10_000):
        ask(console, f"BONE b{i} 0 100 {disc(i % 100 * 300, i // 100 * 300)}")
    ask(console, "BONE extra 0 9 0,0 9,0 0,9", "ERR full")
    ask(console, "BREAK b0 0,0 0,1", "ERR full")

    for i in range(2_000):
        ask(console, f"OPEN j{i}")
    ask(console, "OPEN extra", "ERR full")

    ask(console, "ADD j0 b0", "OK j0 open, 10,000 pieces")
    ask(console, "CLOSE j0", "ERR heavy")
    ask(console, "SEAMS j0", "ERR full")
    ask(console, "DISCARD j1")
    assert seams(console, "j0") == []
    ask(console, "SPLIT j0 0,0 1,1 j1", "ERR full")
    ask(console, "SET limit 1000000")
    printed = ask(console, "CLOSE j0", "OK j0 closed")
    ask(console, "LIFT j0")
    assert ask(console, "UNLIFT j0") == printed[:1]

with running() as server:
    console = connect()
    assert ask(console, "MAP j0") == printed
    assert len(ask(console, "BONES")) == 1 + 10_000

    server.terminate()
    assert server.wait(10) == 0
