"""Starts the built server and talks to it, for the scripts beside this file."""
import math
import os
import socket
import subprocess
import time

PORT = int(os.environ["PORT"])


def start(data="data"):
    command = [os.environ["PROGRAM"], "--listen", f"127.0.0.1:{PORT}", "--data", data]
    server = subprocess.Popen(command, stdout=subprocess.PIPE, text=True)
    assert server.stdout.readline().startswith("listening on")
    return server


def connect():
    return socket.create_connection(("127.0.0.1", PORT), timeout=120).makefile("rw")


def ask(console, line, expected="OK"):
    console.write(line + "\n")
    console.flush()
    reply = []
    while (received := console.readline()) != "\n":
        assert received, f"the connection closed after {line}"
        reply.append(received)
    assert reply[0].startswith(expected), f"{line} gave {reply[0]}"
    return reply


def disc(x, y, r=90, turn=0):
    angles = (turn + i * math.tau / 64 for i in range(64))
    return " ".join(f"{x + round(r * math.cos(a))},{y + round(r * math.sin(a))}" for a in angles)


def seams(console, jacket):
    began = time.monotonic()
    rows = ask(console, f"SEAMS {jacket}")[1:]
    assert time.monotonic() - began < 10
    return [row.rstrip().split("  ") for row in rows]
