#!/usr/bin/env python3
"""One long bone runs beside a closed jacket for every other name that the quota allows. Its jacket
waits for them all, and none of them is in the ground with it after an UNLIFT."""
from driver import ask, connect, running

with running():
    console = connect()
    names = sorted(f"j{i}" for i in range(1_999))
    for i, name in enumerate(names):
        x = i * 450
        ask(console, f"BONE {name} 0 100 {x},-90 {x + 180},-90 {x + 180},90 {x},90")
        for line in [f"OPEN {name}", f"ADD {name} {name}", f"CLOSE {name}"]:
            ask(console, line)

    ask(console, "SET limit 1000000")
    ask(console, "BONE long 0 100 0,300 900000,300 900000,400 0,400")
    ask(console, "OPEN long")
    delay = f"waits for {', '.join(names)} to be lifted\n"
    assert ask(console, "ADD long long")[-1] == delay
    ask(console, "CLOSE long", f"ERR conflict long {delay}")
    for name in names:
        ask(console, f"LIFT {name}")
    ask(console, "CLOSE long", "OK long closed")

    ask(console, "UNLIFT j0", "ERR conflict j0 would clash with closed long\n")
    ask(console, "LIFT long")
    for name in names:
        ask(console, f"UNLIFT {name}", f"OK {name} closed")
    ask(console, "UNLIFT long", f"ERR conflict long would clash with closed {', '.join(names)}\n")
