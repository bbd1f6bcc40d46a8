"""Starts the built server and talks to it, for the scripts beside this file."""
import contextlib
import math
import os
import signal
import socket
import subprocess
import threading
import time

PORT = int(os.environ["PORT"])


@contextlib.contextmanager
def running(data="data"):
    """Starts the server on a folder, and kills it at the end with no chance to tidy up."""
    command = [os.environ["PROGRAM"], "--listen", f"127.0.0.1:{PORT}", "--data", data]
    with subprocess.Popen(command, stdout=subprocess.PIPE, text=True) as server:
        try:
            assert server.stdout.readline().startswith("listening on")
            yield server
        finally:
            server.kill()


def connect():
    return socket.create_connection(("127.0.0.1", PORT), timeout=120).makefile("rw")


def ask(console, line, expected="OK"):
    console.write(line + "\n")
    console.flush()
    reply = []
    while (received := console.readline()) != "\n":
        assert received, f"the connection closed after {line}"
        reply.append(received)
    assert reply[0].startswith(expected), f"{line} gave {reply[0]}"
    return reply


def disc(x, y, r=90, turn=0):
    angles = (turn + i * math.tau / 64 for i in range(64))
    return " ".join(f"{x + round(r * math.cos(a))},{y + round(r * math.sin(a))}" for a in angles)


def seams(console, jacket):
    began = time.monotonic()
    rows = ask(console, f"SEAMS {jacket}")[1:]
    assert time.monotonic() - began < 10
    return [row.rstrip().split("  ") for row in rows]


def check_row(console, jacket, row):
    """Asking for a row's own line gives that row again."""
    assert ask(console, f"SEAMS {jacket} {row[0]}")[1].rstrip().split("  ") == row


def seconds_worked(server):
    with open(f"/proc/{server.pid}/stat") as stat:
        fields = stat.read().rpartition(")")[2].split()
    return (int(fields[11]) + int(fields[12])) / os.sysconf("SC_CLK_TCK")


@contextlib.contextmanager
def on_a_quarter_of_a_core(server):
    """Pauses the server whenever it has had more than that, as a busy machine would. It adds nothing
    to the delays of a machine that's busier still."""
    began, before, done = time.monotonic(), seconds_worked(server), threading.Event()

    def pace():
        while not done.wait(0.01):
            is_ahead = seconds_worked(server) - before > (time.monotonic() - began) / 4
            server.send_signal(signal.SIGSTOP if is_ahead else signal.SIGCONT)
        server.send_signal(signal.SIGCONT)

    pacer = threading.Thread(target=pace)
    pacer.start()
    try:
        yield
    finally:
        done.set()
        pacer.join()
