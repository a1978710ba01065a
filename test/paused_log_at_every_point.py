#!/usr/bin/env python3
# Whoever reads the pool's output, and whenever they pause, a run goes as it would with no pause.
import itertools
import os
import re
import subprocess
import sys
import tempfile
import termios
import threading
import time
from pathlib import Path

from tools import check_side_by_side, pipe, socket_pair, terminal

LIMIT, PAUSE = 3, 6
REQUESTS = 4
LOG_LINES = 2000  # That's more than all the pipes on the way can hold.

# It logs at one point in its life. Each line of the log has one write.
HELPER = f"""
import os, sys
def reach(point):
    for n in range({LOG_LINES} if point == sys.argv[1] else 0):
        os.write(2, b"log %500d\\n" % n)
reach("start")
os.write(1, b"ready\\n")
for line in sys.stdin.buffer:
    reach("question")
    os.write(1, line)
    reach("answer")
reach("exit")
"""

TIMES_REACHED = {"start": 1, "question": REQUESTS, "answer": REQUESTS, "exit": 1}


def stopped_terminal():  # as by Ctrl-S
    ends = terminal()
    termios.tcflow(ends[1], termios.TCOOFF)
    kept = os.dup(ends[1])
    threading.Timer(PAUSE, lambda: (termios.tcflow(kept, termios.TCOON), os.close(kept))).start()
    return ends


def read_all(reading):
    chunks = []
    try:
        while chunk := os.read(reading, 1 << 16):
            chunks.append(chunk)
    except OSError:  # This is how a terminal ends.
        pass
    os.close(reading)
    return b"".join(chunks)


def start(folder, options, helper, **streams):
    limits = ["--timeout", f"{LIMIT}s", "--start-timeout", f"{LIMIT}s"]
    command = [os.environ["PROGRAM"], "-n", "1", *limits, *options, *helper]
    pool = subprocess.Popen(command, cwd=folder, stdin=subprocess.PIPE, **streams)
    pool.stdin.write(b"a\n" * REQUESTS)
    pool.stdin.close()
    return pool


def paused(channel, point, shared_with):
    folder = Path(tempfile.mkdtemp(dir="."))
    reading, writing = channel()
    with open(folder / "results", "wb") as results:
        pool = start(
            folder,
            ["--history", "/dev/stderr"] if shared_with == "history" else [],
            [sys.executable, "-S", "-c", HELPER, point],
            stdout=writing if shared_with == "results" else results,
            stderr=writing,
        )
    os.close(writing)
    time.sleep(PAUSE)
    seen = read_all(reading) + b"".join(file.read_bytes() for file in folder.iterdir())
    assert pool.wait() == 0

    # Only a pipe promises to take a short write whole, and so to keep the streams' lines apart.
    result, event = rb"\d\tok\ta\n", rb"\d{4}-\d\d-\d\dT\S+Z (.*)\n"
    if channel is pipe:
        whole_line = re.compile(b"|".join([result, event, rb"log +\d+\n"]))
        assert all(whole_line.fullmatch(line) for line in seen.splitlines(True))
    assert re.findall(result, seen) == [b"%d\tok\ta\n" % (n + 1) for n in range(REQUESTS)]
    told = b", ".join(re.findall(event, seen))
    assert told == b"a run began, helper 1 started, helper 1 was retired after 4 answers", told
    log = b"".join(b"log %500d\n" % n for n in range(LOG_LINES)) * TIMES_REACHED[point]
    assert re.sub(event, b"", re.sub(result, b"", seen)) == log


# The helper would log for ever.
def flooded(channel):
    folder = Path(tempfile.mkdtemp(dir="."))
    _, writing = channel()
    helper = ["sh", "-c", "echo ready; exec yes >&2"]
    pool = start(folder, [], helper, stdout=subprocess.PIPE, stderr=writing)
    time.sleep(PAUSE - 1)
    status = Path(f"/proc/{pool.pid}/status").read_text()
    assert int(status.split("VmHWM:")[1].split()[0]) < 20_000, status
    pool.terminate()
    assert pool.wait(15) == -15
    assert pool.stdout.read().count(b"\tfailed\tinterrupted\n") == REQUESTS
    assert "hung" not in (folder / "history.log").read_text()


channels = [pipe, socket_pair, terminal, stopped_terminal]
sharers = [None, "results", "history"]
cases = [(paused, *case) for case in itertools.product(channels, TIMES_REACHED, sharers)]
cases += [(flooded, channel) for channel in channels]
check_side_by_side(cases, at_once=len(cases) // 2)
